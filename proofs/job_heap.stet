// Why the top of the heap has the extremes of all its jobs.

part of job_heap

proof fn the_top_has_the_extremes(heap: JobHeap) {
  require heap.is_fresh()

  claim heap.extremes_at(0).are_of(heap.items())

  prove every at in 0..heap.places.size {
    heap.items()[at].steps() <= heap.places[0].extremes.most_steps
      and heap.items()[at].ceiling() >= heap.places[0].extremes.lowest_ceiling
  } by {
    the_top_covers(heap, at)
  }

  if heap.places.size > 0 { some_job_has_the_extremes(heap, 0) }
}

proof fn the_top_covers(heap: JobHeap, at: Int) {
  require heap.is_fresh(), 0 <= at < heap.places.size

  claim heap.places[0].extremes.merged(heap.places[at].extremes) == heap.places[0].extremes

  if at > 0 { the_top_covers(heap, (at - 1) / 2) }
}

proof fn some_job_has_the_extremes(heap: JobHeap, at: Int) {
  require heap.is_fresh(), 0 <= at < heap.places.size

  claim any job in heap.items() { job.steps() == heap.places[at].extremes.most_steps }
  claim any job in heap.items() { job.ceiling() == heap.places[at].extremes.lowest_ceiling }
  decreases heap.places.size - at

  if 2 * at + 1 < heap.places.size { some_job_has_the_extremes(heap, 2 * at + 1) }
  if 2 * at + 2 < heap.places.size { some_job_has_the_extremes(heap, 2 * at + 2) }
}
