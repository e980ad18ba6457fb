# Overlapping benefit periods

Replaces a monthly shortcut for offsetting one benefit against another with a dated calculation, and
separates intended changes from unexplained ones. All of its rules, rates and people are invented.
