# files: legacy/mast_calc.py
