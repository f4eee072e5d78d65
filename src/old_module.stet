// The gallery's Python module, python/provenance.py. old_module.py answers the port.
import ./entries { Entry }

pub data LineError { message: Text }

pub port OldModule {
  split_line(line: Str) readonly -> List<Entry> fails LineError
  write_line(entries: [Entry]) readonly -> Text fails LineError
}
