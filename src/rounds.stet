// Decides which ends each round of a plan takes on, and when to give up.
part of lanes

// How many sources and sinks the first rounds take on. The cheapest get the first chance, or a pool
// would drain from its foot and not its top. Later rounds take all that are left.
const first_batches: List<Size> = [1, 8, 64, 512, 4096]
const no_limit = 1 << 56

// Each round may flood all of the liquid, so this keeps a plan's work in proportion to that.
const max_rounds = 12

// A plan with no more lanes than this goes on for as long as each round adds any, since one lane is
// a large share of a narrow channel's flow.
const few_lanes = 32

// A larger plan gives up on the liquid that it has flooded once a round adds less than one lane for
// this many that it has. Another round there would cost a whole flood, and add little.
const lanes_per_new_lane = 4

// What one round did.
data Round {
  lanes_before: Size,
  lanes_after: Size,
  // Whether it took on every sink that was in reach and worth joining.
  had_all_sinks: Bool,
  // The sources that it didn't take on, and that its flood didn't reach.
  elsewhere: List<Opening>,
}

// Returns the ends that have been joined. Their lanes are left in the spots' headings.
fn Planner.run_rounds(edit self, request: Request) -> Ends {
  claim never panics
  claim terminates

  var sources = one_for_each_cell(request.sources), sinks = one_for_each_cell(request.sinks)
  sources.retain(source => @is_ready(source.at))
  sinks.retain(sink => Heading.all.any(heading => @is_ready(@behind(sink.at, heading))))

  var joined = Ends {}
  for number in 0..max_rounds {
    batch = first_batches.get(number) else no_limit
    round = @run_round(sources, sinks, batch, edit joined) else break

    // Other sources in the same flood would do no better.
    if round.has_run_out_of_room() { sources = take round.elsewhere }
  }

  joined
}

// Joins up to about `batch` more sources to sinks. Returns none if no pair is left that's worth it.
fn Planner.run_round(
  edit self,
  sources: [Opening],
  sinks: [Opening],
  batch: Size,
  edit joined: Ends,
) -> Round? {
  claim never panics
  claim terminates

  unused = sources.filter(source => not joined.sources.has(source.at))
  unfilled = sinks.filter(sink => not joined.sinks.has(sink.at))
  offered = @best_of(unused, unfilled, batch)
  if offered.is_empty() { return none }

  @flood_toward(offered, @best_of(unfilled, offered, batch))
  reached = unfilled.filter(sink => @distance_to(sink) is not none)
  wanted = @best_of(reached, offered, batch)
  elsewhere = unused[offered.size..].filter(source => @spot(source.at).mark is :dry)

  lanes_before = joined.sinks.size
  @join(offered, wanted, edit joined)
  Round {
    lanes_before,
    lanes_after: joined.sinks.size,
    had_all_sinks: wanted.size < batch,
    elsewhere,
  }
}

// Whether the liquid that was flooded has no room for more lanes, or too little to look for.
fn Round.has_run_out_of_room(self) -> Bool {
  gain = @lanes_after - @lanes_before
  is_slow = @lanes_before > few_lanes and gain < @lanes_before / lanes_per_new_lane
  gain == 0 or (@had_all_sinks and is_slow)
}

// Keeps the cheapest opening of each cell.
fn one_for_each_cell(openings: [Opening]) -> List<Opening> {
  claim never panics

  var seen = Set<Int>()
  openings.filter(opening => seen.add(opening.at))
}

// The first `count` of some ends, as far as each can be joined to the other end of the same rank.
// Ends of equal cost stay together.
fn Planner.best_of(self, ends: [Opening], others: [Opening], count: Size) -> [Opening] {
  claim never panics
  claim result.size <= ends.size
  from ends

  if others.is_empty() { return ends[..0] }
  for rank, end in ends {
    if rank > 0 and end.cost == ends[rank - 1].cost { continue }
    if rank >= count or not @can_join(end, others[min(rank, others.size - 1)]) {
      return ends[..rank]
    }
  }

  ends
}
