# The old programs need no packages.
# files: legacy/records.py legacy/old_writer.py legacy/old_reader.py
