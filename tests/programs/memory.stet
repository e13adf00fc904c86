import unix { Process }

// Returns the most memory that this process has held so far, in bytes.
pub fn peak_memory() -> Int {
  :ok(_, _, peak) = Process.resource_usage() else panic("the peak memory can't be read")
  peak
}
