# files: legacy/monthly_benefits.py
