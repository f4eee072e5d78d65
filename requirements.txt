# files: python/provenance.py
