// The queues that tests in several files use.

pub const small_queue = """
  machines 4
  now 2027-01-11 08:00
  shutdown 2027-01-11 20:00 4h
  job first ann 3 2h
  job wide bob 4 3h
  job long cat 1 5h
  job quick ann 1 1h
  """
