# files: older/occupancy.py
