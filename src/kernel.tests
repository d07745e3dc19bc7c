import ./bench { high, job, low, medium }

test "what's known rules some events out, until records are lost" {
  var kernel = Kernel()
  kernel.apply(:switch(job(low)))
  kernel.apply(:acquire(job(low), 5))
  kernel.apply(:switch(job(high)))
  expect kernel.allows(:wait(job(high), 5, low)) and kernel.allows(:finish(job(high)))
  expect kernel.allows(:sleep(job(high))) and kernel.allows(:wake(each(high, low)))

  impossible: Event = each(
    :acquire(job(high), 5),
    :acquire(job(low), 5),
    :release(job(high), 5),
    :wait(job(high), 5, medium),
    :wait(job(medium), 5, low),
    :sleep(job(low)),
    :sleep(job(high, 0)),
    :finish(job(low)),
    :finish(job(high, 2)),
  )
  expect not kernel.allows(impossible)
  kernel.lose_track()
  expect kernel.allows(impossible)
}
