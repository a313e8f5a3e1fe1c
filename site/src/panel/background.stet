import worker

// For a job that plays out hundreds of days. It's done in a worker, so that the page keeps up, or
// here if no worker can be loaded.
pub fn run<R: Owned + Copy>(job: pure fn() -> R uses nothing) -> R {
  found = await worker.run(job)
  found else job()
}
