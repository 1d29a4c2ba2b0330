// The limit on a search, which the planner and the sequencer share. It counts work and not time, so
// that the same calls always give the same plans. Each search has its own unit of work, and so sets
// its own budget.

// A target is *small* if it has at most this many settings, and this many commands on offer.
// README.md promises that no search on one is cut short.
internal const small_target_settings = 6
internal const small_target_commands = 30

internal type Work = i128 where it >= 0

internal data OutOfWork {}

internal data Budget { left: Work }

internal fn Budget.spend(edit self, work: Work) fails OutOfWork {
  if work > @left { fail OutOfWork {} }
  @left -= work
}
