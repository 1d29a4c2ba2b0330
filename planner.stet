// Finds the cheapest sequence of commands that leaves every setting right.
//
// Settings are numbers here, and values are gone: all that matters of a command is which settings
// it makes right and which it may make wrong.
//
// The problem includes set cover, so no exact search is fast on every input. This one takes it
// apart instead: it settles the commands that leave no choice, decides about the widest ones, and
// then plans separately for the groups of settings that no remaining command connects. If that's
// still too much work, it gives up, and greedy.stet makes the plan.

part greedy
part proofs/plans
part proofs/parts
part proofs/rivals
part proofs/leaders
part proofs/endings
part proofs/greedy

import bitset { BitSet }
import graph { UnionFind }
import ./work { Budget, OutOfWork, Work, small_target_commands, small_target_settings }

// Trying every order of more leaders than this is slower than searching from the end. It has no
// effect on a plan's price.
const max_leaders = 4

// The search counts its work by the `weight` of each problem that it goes through. A move takes
// about as long to handle as this many of the settings that it lists.
const move_weight = 4

// Splitting a problem counts as this many passes. It's slower than the other steps, and its copies
// stay in memory while the search goes deeper, so this is what limits the memory.
const passes_to_split = 10

// A search from the end leaves out at least two settings at each level, so on a small target it's
// three levels deep at most. That's under a thousand problems, and under half of this much work.
const small_target_budget = Budget { left: 50_000_000 }

// Prices compare field by field. So of two plans that cost the same, the one with fewer resets
// wins, since a reset also disturbs the settings that this action doesn't use.
pub data Price { cost: Int = 0, resets: Int = 0, commands: Int = 0 }

Price is Ordered

// A command's position in the offer. Both searches know a command only by its place.
pub type Place = Size

// A command, as the search sees it. It fixes at least one setting, and lists none twice.
pub data Move { place: Place, price: Price, fixes: List<Size>, spoils: List<Size> }

// `stale` has the settings that aren't known to be right. Every other one is, and has to end so.
pub data Problem { stale: List<Size>, moves: List<Move> }

pub data Plan { price: Price = Price {}, places: List<Place> = [] }

// There's no plan only if no sequence of the moves leaves every setting right. It's the cheapest
// unless the search was cut short.
pub data Answer { plan: Plan?, is_cut_short: Bool }

// If a function with a `proved require` were `pub`, each importer's release would have to prove
// this package's claims for its own types, and some of them don't hold of floats.
internal fn answer(problem: Problem) -> Answer {
  proved require problem.is_valid()
  claim is_good(result.plan, problem)
  claim result.is_cut_short or is_unbeaten(result.plan, problem)

  if search_in_full(problem, :leaders_first, problem.budget()) is some(found) { return found }

  // README.md promises that a small target is never cut short, but trying its leaders in every
  // order can take too long. So it gets a second search, which is sure to finish.
  if problem.fits_small_target()
      and search_in_full(problem, :from_the_end, small_target_budget) is some(found) {
    return found
  }

  Answer { plan: quick_plan(problem), is_cut_short: true }
}

// Returns none if the budget runs out.
fn search_in_full(problem: Problem, strategy: Strategy, budget: Budget) -> Answer? {
  proved require problem.is_valid()
  claim if result is some(found) { is_best(found.plan, problem) }

  var search = Search { strategy, budget }
  plan = search.solve(problem) catch OutOfWork(_) { return none }
  Answer { plan, is_cut_short: false }
}

// The first part is enough for README's chain of 1,000 settings, which needs up to 7 million. The
// rest lets a large problem that needs little search finish too, whether its moves are many or
// wide.
fn Problem.budget(self) -> Budget {
  Budget { left: 8_000_000 + 500 * i128(@moves.size) + 12 * @weight() }
}

fn Problem.fits_small_target(self) -> Bool {
  if @moves.size > small_target_commands { return false }
  Set.of(@stale + @moves.flat_map(move => move.fixes + move.spoils)).size <= small_target_settings
}

// The stale settings that are to blame when a problem has no plan. A move that spoils nothing can
// go last, which frees the moves before it from caring about what it fixes. These are the settings
// that are left once no such move remains.
internal fn stuck(problem: Problem) -> List<Size> {
  proved require problem.is_valid()
  claim every setting in result { problem.stale.has(setting) }

  var left = problem
  loop {
    decreases left.moves.size

    harmless = left.moves.filter(move => move.spoils.is_empty())
    if harmless.is_empty() { return left.stale }
    left = left.ignoring(Set.of(harmless.flat_map(move => move.fixes)))
  }
}

// Whether a group with a lineup is solved from its first move. Any other is solved from its last.
type Strategy = leaders_first | from_the_end

type Search { strategy: Strategy, budget: Budget, solved: Map<Problem, Plan?> = Map() }
  claim every problem, answer in @solved { is_best(answer, problem) }

fn Problem.weight(self) -> Work {
  @stale.size + @moves.sum(move => i128(move_weight + move.width()))
}

fn Search.solve(edit self, problem: Problem) -> Plan? fails OutOfWork {
  proved require problem.is_valid()
  decreases (problem.moves.size, 2)
  claim terminates
  claim if succeeds { is_best(result, problem) }

  var left = problem, plan = Plan {}
  loop {
    // A cheapest plan for what's left would make this one a cheapest plan for the whole problem.
    invariant left.is_valid() and plan.reduces(problem, left)
    decreases left.moves.size

    @budget.spend(left.weight())
    if left.stale.is_empty() {
      proof reduces_to_end(problem, plan, left)
      return plan
    }

    if left.moves.all(move => move.is_simple()) {
      rest = fix_each(left.stale, cheapest_simple_moves(left.moves), proof_only(left.moves))
      proof best_of_only_simple(left, rest)
      plan.append(try rest)
      return plan
    }

    if not left.settle_obvious_moves(edit plan, proof_only(problem)) { break }
  }

  // allow(deep-input): each level has fewer moves, so only a device's declaration sets the depth.
  rest = @solve_groups(left)
  proof best_of_rest(problem, plan, left, rest)
  plan.append(try rest)
  plan
}

fn Search.solve_groups(edit self, problem: Problem) -> Plan? fails OutOfWork {
  proved require problem.is_valid()
  decreases (problem.moves.size, 1)
  claim terminates
  claim if succeeds { is_best(result, problem) }

  @budget.spend(passes_to_split * problem.weight())
  var plan = Plan {}
  groups = problem.groups()
  spec var left = problem
  for at, group in groups {
    // `left` is the problem without the groups that are done.
    invariant left.is_valid() and left.splits_into(groups[at..]) and plan.reduces(problem, left)

    proof splits_further(left, groups[at..])

    answer = if @strategy == :leaders_first and group.lineup() is some(lineup) {
      @solve_from_first(group, lineup)
    } else {
      @solve_from_last(group)
    }

    proof group_reduces(left, group, answer)
    part = try answer
    proof reduces_on(problem, plan, left, part, left.without(group))
    plan.append(part)
    spec left = left.without(group)
  }

  proof reduces_to_end(problem, plan, left)
  plan
}

// Either the plan begins with a leader, or it has none of them.
fn Search.solve_from_first(edit self, problem: Problem, take lineup: Lineup) -> Plan?
    fails OutOfWork {
  proved require problem.is_valid() and lineup.divides(problem.moves)
  decreases (problem.moves.size, 0)
  claim terminates
  claim if succeeds { is_best(result, problem) }

  leaders = lineup.leaders
  followers = Problem { stale: problem.stale, moves: take lineup.followers }
  var best = @solve(followers)
  proof best_of_followers(problem, leaders, followers, best)
  for at, leader in leaders {
    // `best` beats each plan that has no leader, or begins with one that's been tried.
    invariant works(best, problem) and beats_leaderless(best, problem, leaders)
    invariant every done in leaders[..at] { beats_openings(best, problem, done) }

    if best is some(so_far) and so_far.price <= leader.price {
      proof leader_is_too_dear(problem, leader, best)
      continue
    }

    later = if lineup.are_alternatives { followers.moves[..] } else { problem.moves[..] }
    left = problem.after(leader, later)
    answer = @solve(left)
    proof best_after_leader(problem, leader, left, answer)
    rest = answer else continue
    var plan = Plan {}
    plan.push(leader)
    plan.append(rest)
    prove plan.joins(leader.alone(), rest)
    best = cheaper(best, plan)
  }

  proof leaders_suffice(problem, leaders, best)
  best
}

// Tries each move with side effects as the last of its kind. Whatever it spoils has to be mended by
// simple moves, and the moves before it needn't care about any setting that it touches.
fn Search.solve_from_last(edit self, problem: Problem) -> Plan? fails OutOfWork {
  proved require problem.is_valid()
  decreases (problem.moves.size, 0)
  claim terminates
  claim if succeeds { is_best(result, problem) }

  if @solved.get(problem) is some(known) { return known }

  simple = cheapest_simple_moves(problem.moves)
  var best = fix_each(problem.stale, simple, proof_only(problem.moves))
  proof best_of_simple(problem, best)
  for at, move in problem.moves {
    invariant works(best, problem) and beats_endings(best, problem, none)
    invariant every done in problem.moves[..at] {
      done.is_simple() or beats_endings(best, problem, done)
    }

    if move.is_simple() { continue }
    prove is_distinct(move.spoils) by { unfold move.is_valid() }
    mended = fix_each(move.spoils, simple, proof_only(problem.moves)) else {
      proof cannot_be_mended(problem, move)
      continue
    }

    // Leaving settings out never makes a problem harder, so if this has no plan, nothing has.
    @budget.spend(problem.weight())
    touched = move.touched()
    left = problem.ignoring(touched)
    answer = @solve(left)
    proof best_before_ending(problem, move, left, touched, answer, mended)
    var plan = try answer
    proof ends_with(problem, left, touched, plan, move, mended)
    plan.push(move)
    plan.append(mended)
    best = cheaper(best, plan)
  }

  proof endings_suffice(problem, best)
  @solved[problem] = best
  best
}

// For each setting, the cheapest move that fixes it and touches nothing else.
fn cheapest_simple_moves(moves: [Move]) -> Map<Size, Move> {
  claim are_cheapest_simple(result, moves)

  var cheapest = Map<Size, Move>()
  for move in moves {
    if not move.is_simple() { continue }
    setting = move.fixes[0]
    if cheapest.get(setting) is some(other) and other.price <= move.price { continue }
    cheapest[setting] = move
  }

  cheapest
}

fn fix_each(settings: [Size], simple: Map<Size, Move>, moves: ProofOnly<[Move]>) -> Plan? {
  proved require moves.size <= Size.max_items() and are_valid(moves)
  proved require is_distinct(settings) and are_cheapest_simple(simple, moves)
  claim is_best(result, mending(moves, settings))
  claim if every setting in settings { simple.has(setting) } { result is not none }

  spec problem = mending(moves, settings)
  var plan = Plan {}
  proof fewer_moves(moves, problem.moves)
  for at, setting in settings {
    invariant plan.reduces(problem, mending(moves, settings[at..]))

    spec left = mending(moves, settings[at..])
    proof cheapest_fix(moves, settings[at..], simple)
    move = try simple.get(setting)

    proof reduces_on(problem, plan, left, move.alone(), mending(moves, settings[at + 1..]))
    plan.push(move)
  }

  proof reduces_to_end(problem, plan, mending(moves, settings[settings.size..]))
  plan
}

// Settles the moves that need no search, and returns whether there were any. If nothing can spoil
// what a move fixes, it may as well go first. It's then useless if it fixes nothing stale, and
// unavoidable if it's the only fix for something that is.
fn Problem.settle_obvious_moves(edit self, edit plan: Plan, whole: ProofOnly<Problem>) -> Bool {
  proved require are_valid(whole.moves) and @is_valid() and plan.reduces(whole, self)
  claim @is_valid() and plan.reduces(whole, self)
  claim @moves.size <= old @moves.size and result == (@moves.size < old @moves.size)

  at_risk = Set.of(@moves.flat_map(move => move.spoils))
  fix_counts = count_fixes(@moves)
  var stale = Set.of(@stale), kept_count = 0
  move_count = @moves.size
  spec var left = self
  for at in 0..move_count {
    invariant 0 <= kept_count <= at and @moves.size == move_count
    invariant left.moves == @moves[..kept_count] + @moves[at..]
    invariant every setting: Size { stale.has(setting) == left.stale.has(setting) }
    invariant are_among(left.moves, old @moves) and plan.reduces(whole, left)
    invariant has_fix_counts(fix_counts, left.moves)

    move = @moves[at]
    spec others = left.moves.without(kept_count)
    prove left.moves[kept_count] == move and others == @moves[..kept_count] + @moves[at + 1..]
    proof fewer_moves(old @moves, left.moves)
    proof one_move_fewer(fix_counts, left.moves, kept_count)
    if not move.fixes.any(setting => at_risk.has(setting)) {
      if not move.fixes.any(setting => stale.has(setting)) {
        spec next = Problem { stale: left.stale, moves: others }
        proof useless_move(left, move, next)
        proof still_reduces(whole, plan, left, next)
        spec left = next
        continue
      }

      if move.fixes.any(setting => stale.has(setting) and fix_counts[setting] == 1) {
        move.apply_to(edit stale)
        spec next = Problem { stale: stale.keys(), moves: others }
        proof unavoidable_move(left, move, next)
        proof reduces_on(whole, plan, left, move.alone(), next)
        spec left = next
        plan.push(move)
        continue
      }
    }

    @moves.swap(kept_count, at)
    kept_count += 1
  }

  @moves.truncate(kept_count)
  @stale = stale.keys().sorted()
  prove @moves == left.moves
  proof fewer_moves(old @moves, @moves)
  proof permutation_distinct(stale.keys(), @stale, setting => setting)
  proof same_problem(left, self)
  proof still_reduces(whole, plan, left, self)
  @moves.size < move_count
}

// For each setting that a move fixes, the number of moves that do.
fn count_fixes(moves: [Move]) -> Map<Size, Int> {
  claim has_fix_counts(result, moves)

  var counts = Map<Size, Int>()
  for at, move in moves {
    invariant has_fix_counts(counts, moves[..at])

    spec before = counts
    for done, setting in move.fixes {
      invariant every other: Size {
        if move.fixes[..done].has(other) {
          counts.has(other) and counts[other] >= if before.has(other) { 2 } else { 1 }
        } else {
          counts.get(other) == before.get(other)
        }
      }

      counts.increment(setting)
    }
  }

  counts
}

// Splits the problem into parts that share no setting, and leaves out those with nothing stale.
fn Problem.groups(self) -> List<Problem> {
  proved require @is_valid()
  claim @splits_into(result)
  claim every group in result { group.is_valid() and group.moves.size <= @moves.size }

  var links = Links.of(self), groups = Map<Size, Problem>()
  spec linked = links
  for at, setting in @stale {
    invariant links.has_roots_of(linked)
    invariant every root, group in groups { linked.gathers(root, @stale[..at], [], group) }
    invariant every done in @stale[..at] { groups.has(linked.root_of(done)) }

    root = links.root(setting)
    groups.get_or_insert(root, Problem { stale: [], moves: [] }).stale.push(setting)
  }

  for at, move in @moves {
    invariant links.has_roots_of(linked)
    invariant every root, group in groups { linked.gathers(root, @stale, @moves[..at], group) }
    invariant every setting in @stale { groups.has(linked.root_of(setting)) }

    root = links.root(move.fixes[0])
    if edit groups.get(root) is some(group) { group.moves.push(move) }
  }

  prove every root, group in groups { @has_group(group) and group.is_valid() } by {
    gathered_is_group(linked, root, self, group)
  }

  groups.values()
}

// Which of a problem's settings its moves connect. `sets` knows each by its position in `settings`.
type Links { settings: Set<Size>, sets: UnionFind }

fn Links.of(problem: Problem) -> Links {
  proved require problem.is_valid()
  claim every setting in problem.stale { result.settings.has(setting) }
  claim every move in problem.moves { result.connects(move) }

  var links = Links { settings: Set.of(problem.stale), sets: UnionFind.new() }
  for move in problem.moves {
    prove move.fixes.size > 0
    links.connect(move.fixes + move.spoils)
  }

  links
}

fn Links.connect(edit self, settings: [Size]) {
  proved require settings.size > 0
  claim every setting in settings { @joins(settings[0], setting) }
  claim @keeps_links_of(old self)

  @settings.extend(settings)
  prove every setting in old @settings {
    @settings.position(setting) == (old @settings).position(setting)
  }

  for at in 1..settings.size {
    invariant every setting in settings { @settings.has(setting) }
    invariant every setting in settings[..at] { @joins(settings[0], setting) }
    invariant @keeps_links_of(old self)

    _ = @sets.union(@position(settings[0]), @position(settings[at]))
  }
}

// Settings that are connected have the same root.
fn Links.root(edit self, setting: Size) -> Size {
  proved require @settings.has(setting)
  claim result == @root_of(setting) and @has_roots_of(old self)

  @sets.find(@position(setting))
}

fn Links.position(self, setting: Size) -> Size {
  @settings.position(setting) else panic("every setting was added before it's looked up")
}

// A problem's moves, divided into those that can come before all the others, and the rest. The
// leaders are alternatives if they all touch the same settings, so that a plan needs at most one.
type Lineup { leaders: List<Move>, followers: List<Move>, are_alternatives: Bool }

fn Problem.lineup(self) -> Lineup? {
  proved require @is_valid()
  claim if result is some(found) { found.divides(@moves) }

  leaders = try @leaders()
  if leaders.size > 1 {
    followers = @moves.filter(move => not leaders.has(move))
    return Lineup { leaders, followers, are_alternatives: false }
  }

  // A lone leader's alternatives lead with it. Otherwise the search would go a level deeper for
  // each of a bank's presets, and keep a copy of the bank at every level.
  widest = leaders[0]
  touched = widest.touched()
  prove every move in @moves {
    (move.overlap(touched) >= touched.size) == move.covers(widest)
  } by {
    full_overlap_covers(move, widest, touched)
  }

  lineup = Lineup {
    leaders: @moves.filter(move => move.overlap(touched) >= touched.size),
    followers: @moves.filter(move => move.overlap(touched) < touched.size),
    are_alternatives: true,
  }

  prove @moves.has(widest) and widest.covers(widest)
  proof alternatives_lead(@moves, leaders, lineup.leaders)
  lineup
}

// Finds moves that can come before all the others: the widest one, and any that reach partly
// outside a leader. Every other move is either apart from a leader, so that their order doesn't
// matter, or inside it, and wasted if it comes first. Returns none if there are no moves, or too
// many leaders.
fn Problem.leaders(self) -> List<Move>? {
  claim if result is some(found) { found.size > 0 and are_leaders(found, @moves) }

  var leaders: List<Move> = [try @moves.max_by(move => move.width())], done = 0
  while done < leaders.size {
    invariant 0 <= done <= leaders.size
      and 0 < leaders.size <= max_leaders
      and are_among(leaders, @moves)
    decreases max_leaders - done

    touched = leaders[done].touched()
    spec earlier = leaders
    for at, move in @moves {
      invariant earlier.is_prefix_of(leaders)
        and leaders.size <= max_leaders
        and are_among(leaders, @moves)
      invariant earlier[done].is_clear_of(leaders, @moves[..at])

      proof overlap_tells(move, earlier[done], touched)
      if 0 < move.overlap(touched) < move.width() and not leaders.has(move) { leaders.push(move) }
      if leaders.size > max_leaders { return none }
    }

    done += 1
  }

  leaders
}

// What's left of the problem once a move is sent. A later move that touched all of its settings
// would make it a waste, so those are left out, as is the move itself. `later` is the problem's
// moves, though it may lack some of those already.
fn Problem.after(self, sent: Move, later: [Move]) -> Problem {
  proved require @is_valid() and @moves.has(sent) and are_among(later, @moves)
  proved require every move in @moves { later.has(move) or move.covers(sent) }
  proved require later == @moves or later.size < @moves.size
  claim result.is_valid() and result.is_after(self, sent) and result.moves.size < @moves.size

  touched = sent.touched()
  prove every move in @moves { (move.overlap(touched) >= touched.size) == move.covers(sent) } by {
    full_overlap_covers(move, sent, touched)
  }

  prove sent.covers(sent)
  Problem {
    stale: all_but(@stale, touched) + sent.spoils,
    moves: later.filter(move => move.overlap(touched) < touched.size),
  }
}

// What's left of the problem if these settings may end up with any value.
fn Problem.ignoring(self, settings: Set<Size>) -> Problem {
  proved require @is_valid()
  claim result.is_valid() and result.ignores(self, settings)
  claim if any move in @moves { move.fixes.all(setting => settings.has(setting)) } {
    result.moves.size < @moves.size
  }

  moves = @moves.filter_map(move => move.ignoring(settings))
  prove every cut in moves {
    cut.is_valid() and any whole in @moves { cut.ignores(whole, settings) }
  }

  Problem { stale: all_but(@stale, settings), moves }
}

fn Move.ignoring(self, settings: Set<Size>) -> Move? {
  claim (result is none) == @fixes.all(setting => settings.has(setting))
  claim if result is some(cut) {
    cut.ignores(self, settings) and if @is_valid() { cut.is_valid() }
  }

  fixes = all_but(@fixes, settings)
  if fixes.is_empty() { return none }
  Move { place: @place, price: @price, fixes, spoils: all_but(@spoils, settings) }
}

fn all_but(settings: [Size], left_out: Set<Size>) -> List<Size> {
  settings.filter(setting => not left_out.has(setting))
}

fn Move.apply_to(self, edit stale: Set<Size>) {
  claim every setting: Size {
    stale.has(setting)
      == (@spoils.has(setting) or (old stale).has(setting) and not @fixes.has(setting))
  }

  for setting in @fixes { stale.swap_remove(setting) }
  stale.extend(@spoils)
}

fn Move.is_simple(self) -> Bool { @fixes.size == 1 and @spoils.is_empty() }

fn Move.touched(self) -> Set<Size> {
  claim @has_touched(result)

  Set.of(@fixes + @spoils)
}

fn Move.width(self) -> Int { @fixes.size + @spoils.size }

// How many of these settings the move touches.
fn Move.overlap(self, settings: Set<Size>) -> Int {
  @fixes.count(setting => settings.has(setting)) + @spoils.count(setting => settings.has(setting))
}

pub fn Price.plus(self, other: Price) -> Price {
  Price {
    cost: @cost + other.cost,
    resets: @resets + other.resets,
    commands: @commands + other.commands,
  }
}

fn Plan.push(edit self, move: Move) {
  @price = @price.plus(move.price)
  @places.push(move.place)
}

fn Plan.append(edit self, later: Plan) {
  @price = @price.plus(later.price)
  @places.extend(later.places)
}

fn cheaper(take best: Plan?, take other: Plan) -> Plan {
  plan = best else return other
  if other.price < plan.price { other } else { plan }
}

// The claims use the definitions below, which are never compiled.

pub spec type Outcome = untouched | fixed | spoiled

pub spec fn Move.outcome(self, setting: Size) -> Outcome {
  if @fixes.has(setting) { :fixed } else if @spoils.has(setting) { :spoiled } else { :untouched }
}

pub spec fn is_distinct(settings: [Size]) -> Bool { settings.all_distinct(setting => setting) }

pub spec fn Move.is_valid(self) -> Bool {
  opaque
  @fixes.size > 0
    and is_distinct(@fixes)
    and is_distinct(@spoils)
    and (every setting in @fixes { not @spoils.has(setting) })
    and @price.cost >= 0
    and @price.resets >= 0
    and @price.commands >= 0
}

pub spec fn are_valid(moves: [Move]) -> Bool {
  every move in moves {
    move.is_valid() and every other in moves {
      if other.place == move.place { other == move }
    }
  }
}

pub spec fn Problem.is_valid(self) -> Bool { is_distinct(@stale) and are_valid(@moves) }

pub spec fn find(moves: [Move], place: Place) -> Move? {
  opaque

  claim if result is some(move) { moves.has(move) and move.place == place }
  claim if result is none {
    every move in moves { move.place != place }
  }

  moves.first_where(move => move.place == place)
}

// A command whose place has no move does nothing, and is free.
pub spec fn outcome(moves: [Move], place: Place, setting: Size) -> Outcome {
  if find(moves, place) is some(move) { move.outcome(setting) } else { :untouched }
}

// What the last command that touches a setting does to it.
pub spec fn last_outcome(moves: [Move], places: [Place], setting: Size) -> Outcome {
  last = places.last() else return :untouched
  if outcome(moves, last, setting) != :untouched { return outcome(moves, last, setting) }
  last_outcome(moves, places[..places.size - 1], setting)
}

pub spec fn Problem.is_stale_after(self, places: [Place], setting: Size) -> Bool {
  match last_outcome(@moves, places, setting) {
    :fixed => false
    :spoiled => true
    :untouched => @stale.has(setting)
  }
}

pub spec fn Problem.is_solved_by(self, places: [Place]) -> Bool {
  every setting: Size { not @is_stale_after(places, setting) }
}

// A price whose parts have no limit.
pub spec data ExactPrice { cost: Int = 0, resets: Int = 0, commands: Int = 0 }

pub spec fn Price.exact(self) -> ExactPrice {
  ExactPrice { cost: @cost, resets: @resets, commands: @commands }
}

pub spec fn ExactPrice.plus(self, other: ExactPrice) -> ExactPrice {
  ExactPrice {
    cost: @cost + other.cost,
    resets: @resets + other.resets,
    commands: @commands + other.commands,
  }
}

// The lower cost wins, then the fewer resets, and then the fewer commands.
pub spec fn ExactPrice.is_at_most(self, other: ExactPrice) -> Bool {
  if @cost != other.cost { return @cost < other.cost }
  if @resets != other.resets { return @resets < other.resets }
  @commands <= other.commands
}

pub spec fn price_of(moves: [Move], place: Place) -> ExactPrice {
  if find(moves, place) is some(move) { move.price.exact() } else { ExactPrice {} }
}

pub spec fn total_of(moves: [Move], places: [Place]) -> ExactPrice {
  last = places.last() else return ExactPrice {}
  total_of(moves, places[..places.size - 1]).plus(price_of(moves, last))
}

// The plan is made of these moves, and its price is theirs.
pub spec fn Plan.is_made_of(self, moves: [Move]) -> Bool {
  @price.exact() == total_of(moves, @places)
    and every place in @places { find(moves, place) is not none }
}

pub spec fn Plan.solves(self, problem: Problem) -> Bool {
  opaque
  @is_made_of(problem.moves) and problem.is_solved_by(@places)
}

// If there's a plan, it solves the problem.
pub spec fn works(answer: Plan?, problem: Problem) -> Bool {
  if answer is some(plan) { plan.solves(problem) }
}

pub spec fn beats(answer: Plan?, price: ExactPrice) -> Bool {
  answer is some(plan) and plan.price.exact().is_at_most(price)
}

// If any commands solve the problem, there's a plan, and it costs no more than they do.
pub spec fn is_unbeaten(answer: Plan?, problem: Problem) -> Bool {
  opaque
  every rival: List<Place> {
    if problem.is_solved_by(rival) { beats(answer, total_of(problem.moves, rival)) }
  }
}

pub spec fn is_best(answer: Plan?, problem: Problem) -> Bool {
  works(answer, problem) and is_unbeaten(answer, problem)
}

pub spec fn Problem.has_no_plan(self) -> Bool {
  every rival: List<Place> { not @is_solved_by(rival) }
}

// Only the first command may have side effects.
pub spec fn is_plain(moves: [Move], places: [Place]) -> Bool {
  every at in 1..places.size {
    if find(moves, places[at]) is some(move) { move.is_simple() }
  }
}

pub spec fn beats_plain_rivals(answer: Plan?, problem: Problem) -> Bool {
  every rival: List<Place> {
    if problem.is_solved_by(rival) and is_plain(problem.moves, rival) {
      beats(answer, total_of(problem.moves, rival))
    }
  }
}

// What holds of an answer even if the search was cut short.
pub spec fn is_good(answer: Plan?, problem: Problem) -> Bool {
  works(answer, problem)
    and (answer is not none or problem.has_no_plan())
    and beats_plain_rivals(answer, problem)
}
