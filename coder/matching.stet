// Decides where on the roads the vehicle was at each sighting, or that it was off them.
//
// This is a Viterbi search. It keeps a few guesses at where the vehicle is, each with the cost of
// the cheapest way to have got there, and one more for being off-road. A guess moves no further
// along its road than each sighting forces it to, so noise never makes it go backward, and most
// sightings need neither a search of the graph nor a look at the grid.

import ./costs {
  join_or_leave_cost, off_road_cost_per_centimeter, sideways_cost_per_centimeter, surprise_cost,
  turn_back_cost,
}
import ./cuts { Cuts }
import ./geometry { Tolerance }
import ./log { Sighting, offsets_near_all }
import ./road_map { Edge, RoadMap }

part proofs/matching

// `enter` after `off_road` joins a road. Each sighting has one `seen`, with its offset on the last
// edge, or one `off_road`. `turn_before` reverses the last edge, and has the furthest offset that
// there was time for, which may be past that edge's end. turnarounds.stet then places the turn.
pub type Event = enter(Edge) | turn_before(Int) | seen(Int) | off_road

// A guess that costs this much more than the best, beyond what the tolerance explains, is dropped.
const beam_margin = 5000.0
const most_guesses = 16

// With more, a wide tolerance would leave the road for a fix in place of turning back past a bend.
const widest_join_margin = 15_000.0

// 250 km/h, in centimeters a second. Without it, one wild fix would add a long drive there and
// back.
const top_speed = 250.0 * 100_000.0 / 3600.0

// A road more than 100 m from a fix isn't the one that it was logged on, whatever the tolerance.
pub fn search_radius(tolerance: Tolerance) -> Tolerance { min(tolerance, 10_000) }

// Where a drive had got to when its log was cut. `overdraft` is how much of the allowance for noise
// its speed had used up, in centimeters, so that a cut doesn't renew that.
pub data Progress { edge: Edge, offset: u32, overdraft: u16 }

pub spec fn Progress.is_on(self, map: RoadMap) -> Bool {
  map.has(@edge) and map.is_open(@edge) and @offset <= map.line(@edge).length
}

// `overdraft` is for a drive that goes on after the last sighting.
pub data Match { events: List<Event> = [], overdraft: u16 = 0 }

// Returns the likeliest history. The vehicle is within the search radius at each `seen`, and never
// drives backward, or the wrong way along a one-way segment. Between any two `seen`s of a drive, it
// goes no further than the top speed allows, plus a search radius at each end for the noise. The
// drive to a halt may use some of the halt's time. A turn is only beyond the last `seen` if there
// has been time to spare for that.
pub fn match_roads(
  map: RoadMap,
  sightings: [Sighting],
  tolerance: Tolerance,
  cuts: Cuts = Cuts {},
) -> Match {
  claim never panics
  claim terminates

  [first, ..] = sightings else return Match {}
  var matcher = Matcher { radius: search_radius(tolerance) }
  matcher.history.links.reserve(2 * sightings.size)
  matcher.begin(map, first)
  matcher.finish(map, first, sightings[1..], cuts)
}

// The same, for a drive that had made this progress at `previous`. The events carry on from there.
pub fn match_onward(
  map: RoadMap,
  progress: Progress,
  previous: Sighting,
  sightings: [Sighting],
  tolerance: Tolerance,
  cuts: Cuts,
) -> Match {
  proved require progress.is_on(map)

  var matcher = Matcher { radius: search_radius(tolerance) }
  matcher.off_road.cost = join_or_leave_cost + F64(matcher.radius)
  matcher.guesses.push(Guess {
    edge: progress.edge,
    offset: progress.offset,
    range: matcher.greatest_lag() - F64(progress.overdraft),
    cost: 0.0,
    link: no_link,
  })

  matcher.finish(map, previous, sightings, cuts)
}

// All the guesses' histories, as a tree in which each event links to the one before it. `path` is
// scratch space.
type History { links: List<(Int, Event)> = [], path: List<Edge> = [] }
  claim every at, link in @links { no_link <= link.0 < at }

const no_link = -1

spec fn History.has(self, link: Int) -> Bool { no_link <= link < @links.size }

fn History.add(edit self, before: Int, event: Event) -> Int {
  proved require @has(before)
  claim @has(result) and @links.size == old @links.size + 1

  @links.push((before, event))
  @links.size - 1
}

// Adds an `enter` for each edge of the path that ends at `reached[last]`, and returns the last
// link.
fn History.add_path(edit self, before: Int, reached: [Arrival], last: Int) -> Int {
  proved require @has(before), lead_back(reached), no_link <= last < reached.size
  claim @has(result) and @links.size >= old @links.size

  var via = last, link = before
  while via != no_link {
    @path.push(reached[via].edge)
    via = reached[via].via
  }

  while @path.pop() is some(edge) { link = @add(link, :enter(edge)) }

  link
}

fn History.events(self, last: Int) -> List<Event> {
  proved require @has(last)

  var events = List<Event>(), link = last
  while link != no_link {
    events.push(@links[link].1)
    link = @links[link].0
  }

  events.reverse()
  events
}

// One history, by its last link, and what it costs.
data Past { link: Int, cost: F64 }

const impossible = Past { link: no_link, cost: F64.infinity() }

// The vehicle is at `offset` on `edge`, or a little further on. `link` is from before it took the
// path that ends at `reached[via]`, if it has just taken one. `range` is how much further it could
// have driven by now, and `spare` is the range that it couldn't save up since it entered this edge.
data Guess {
  edge: Edge,
  offset: Int,
  range: F64,
  spare: F64 = 0.0,
  cost: F64,
  link: Int,
  via: Int = no_link,
}

// A way to the start of `edge`. `estimate` adds the least that getting to the sighting can cost.
data Arrival { edge: Edge, range: F64, cost: F64, estimate: F64, link: Int, via: Int }

fn is_more_promising(a: Arrival, b: Arrival) -> Bool { a.estimate < b.estimate }

type Matcher {
  radius: Tolerance,
  history: History = History {},
  off_road: Past = Past { link: no_link, cost: 0.0 },
  guesses: List<Guess> = [],

  // How much of the last sighting's own time was lent for getting to it, as a range.
  lent: F64 = 0.0,

  // The rest is scratch space for one sighting.
  offers: List<Guess> = [],
  best_offer: F64 = F64.infinity(),
  frontier: Heap<Arrival> = Heap(),
  reached: List<Arrival> = [],
  settled: Set<Edge> = Set(),
}

fn Matcher.beam(self) -> F64 { beam_margin + 2.0 * F64(@radius) }

// How far the vehicle may really be ahead of a guess. That's all the range that a guess can save
// up, or a slow hour would pay for a leap.
fn Matcher.greatest_lag(self) -> F64 { 2.0 * F64(@radius) }

pub fn longest_drive(time: Duration) -> F64 { top_speed * time.float_seconds() }

// A halt has the fixes of slowing down, so its place may be well ahead of its first fix. Round a
// corner, that can be three times the greatest lag from a guess. So the drive there can have some
// of the halt's own time, unless that fix was a leap.
fn Matcher.loan(self, previous: Sighting, halt: Sighting, drivable: F64) -> F64 {
  if not halt.is_halt() { return 0.0 }

  leap = previous.fixes[previous.fixes.size - 1].position.distance(halt.fixes[0].position)
  if leap > drivable + @greatest_lag() { return 0.0 }
  needed = max(2.0 * @greatest_lag() - drivable, 0.0)
  min(needed, longest_drive(halt.departed() - halt.arrived()))
}

// The range that a guess gains during the last sighting.
fn Matcher.rested(self, last: Sighting) -> F64 {
  longest_drive(last.departed() - last.arrived()) - @lent
}

// A trip can start on a road for nothing.
fn Matcher.begin(edit self, map: RoadMap, sighting: Sighting) {
  proved require @is_for(map)
  claim @is_for(map)

  @offer_joins(map, sighting, 0.0)
  @commit(proof_only(map), @off_road)
}

fn Matcher.finish(
  edit self,
  map: RoadMap,
  previous: Sighting,
  sightings: [Sighting],
  cuts: Cuts,
) -> Match {
  proved require @is_for(map)

  for index, sighting in sightings {
    @advance(map, if index == 0 { previous } else { sightings[index - 1] }, sighting)
  }

  cheapest = @cheapest_on_road()
  found = @guesses.find_where(guess => guess.link == cheapest.link and guess.cost <= @off_road.cost)
  var ending = @guesses[found else return Match { events: @history.events(@off_road.link) }]
  if not cuts.at_end { return Match { events: @history.events(ending.link) } }

  // A guess that faces the wrong way is cheaper at first, since it needn't move until the sightings
  // have left it behind. The next part would then have to turn back.
  last = sightings.last() else previous
  if @guesses.first_where(guess => guess.edge == ending.edge.reversed()) is some(other)
      and @cost_at_cut(map, other, last) < @cost_at_cut(map, ending, last) {
    ending = other
  }

  overdraft = @greatest_lag() - ending.range - @rested(last)
  Match {
    events: @history.events(ending.link),
    overdraft: u16(overdraft.ceil().to_int_clamped(0, 2 * search_radius(@radius))),
  }
}

// Adds the way there and back, for as far as the last sighting has fallen back toward the guess.
fn Matcher.cost_at_cut(self, map: RoadMap, guess: Guess, last: Sighting) -> F64 {
  proved require map.has(guess.edge)

  near = offsets_near_all(last.fixes, map.line(guess.edge), @radius) else return guess.cost
  guess.cost + 2.0 * (F64(guess.offset) - F64(near.low))
}

fn Matcher.advance(edit self, map: RoadMap, previous: Sighting, sighting: Sighting) {
  proved require @is_for(map)
  claim @is_for(map)

  on_road = @cheapest_on_road()
  crossing_cost = off_road_cost_per_centimeter * previous.position.distance(sighting.position)
  join_cost = @off_road.cost + join_or_leave_cost + crossing_cost

  rested = @rested(previous)
  drivable = longest_drive(sighting.arrived() - previous.departed())
  @lent = @loan(previous, sighting, drivable)
  for index in 0..@guesses.size {
    last = @guesses[index]
    saved = min(last.range + rested, @greatest_lag())
    spare = last.spare + (last.range + rested - saved)
    guess = Guess { ..last, range: saved + drivable + @lent, spare }
    if not @carry_on(map, sighting, guess) { @turn_back(map, sighting, guess) }
  }

  if not @frontier.is_empty() {
    @search(map, sighting, min(join_cost, on_road.cost + drivable + F64(turn_back_cost) + @beam()))
  }

  // A drive that's carried on from an earlier part has to leave the road before it can join one.
  can_join = @off_road.link != no_link
  margin = min(@beam(), widest_join_margin)
  if can_join and join_cost <= @best_offer + margin { @offer_joins(map, sighting, join_cost) }

  leaving = Past { ..on_road, cost: on_road.cost + join_or_leave_cost }
  before = if leaving.cost < @off_road.cost { leaving } else { @off_road }
  @commit(proof_only(map), Past { ..before, cost: before.cost + crossing_cost })
}

fn Matcher.turn_back(edit self, map: RoadMap, sighting: Sighting, guess: Guess) {
  proved require @is_for(map), @can_follow(map, guess)
  claim @is_for(map)

  back = guess.edge.reversed()
  if not map.is_open(back) { return }

  // The vehicle probably turned a search radius ahead of the guess, or more round a bend, if it had
  // the time.
  length = map.line(back).length
  overshoot = (guess.spare / 2.0).to_int_clamped(0, 2 * @radius)
  link = @history.add(guess.link, :turn_before(guess.offset + overshoot))
  _ = @carry_on(map, sighting, Guess {
    edge: back,
    offset: length - guess.offset,
    range: guess.range,
    cost: guess.cost + F64(turn_back_cost),
    link,
  })
}

fn Matcher.cheapest_on_road(self) -> Past {
  claim result.link == no_link or any guess in @guesses { guess.link == result.link }

  var cheapest = impossible
  for guess in @guesses {
    if guess.cost < cheapest.cost { cheapest = Past { link: guess.link, cost: guess.cost } }
  }

  cheapest
}

// Returns true if the rest of the guess's edge comes close to the sighting. There's then no need to
// look beyond it yet. Otherwise it adds the edges that follow to the frontier, if they're in range.
fn Matcher.carry_on(edit self, map: RoadMap, sighting: Sighting, guess: Guess) -> Bool {
  proved require @is_for(map), @can_follow(map, guess)
  claim @is_for(map)

  if @offer(map, sighting, guess) { return true }

  line = map.line(guess.edge)
  range = guess.range - F64(line.length - guess.offset)
  if range < 0.0 { return false }

  cost_at_end = guess.cost + F64(line.length - guess.offset)
  still_to_go = max(line.end.distance(sighting.position) - F64(@radius), 0.0)
  for edge in map.exits_after(guess.edge) {
    invariant @is_for(map)

    if edge == guess.edge.reversed() { continue }
    cost = cost_at_end + if map.expected_after(guess.edge) == edge { 0.0 } else { surprise_cost }
    arrival = Arrival {
      edge,
      range,
      cost,
      estimate: cost + still_to_go,
      link: guess.link,
      via: guess.via,
    }

    @frontier.push(arrival, is_more_promising)
  }

  false
}

// One A* search, from all the guesses at once.
fn Matcher.search(edit self, map: RoadMap, sighting: Sighting, limit: F64) {
  proved require @is_for(map)
  claim @is_for(map)

  while @frontier.pop(is_more_promising) is some(arrival) {
    invariant @is_for(map)
    decreases ((1 << 56) - @settled.size, @frontier.size)

    if arrival.estimate > min(limit, @best_offer + @beam()) { break }
    if @settled.has(arrival.edge) { continue }
    @settled.add(arrival.edge)
    @reached.push(arrival)
    guess = Guess {
      edge: arrival.edge,
      offset: 0,
      range: arrival.range,
      cost: arrival.cost,
      link: arrival.link,
      via: @reached.size - 1,
    }

    _ = @carry_on(map, sighting, guess)
  }

  @settled.clear()
}

fn Matcher.offer_joins(edit self, map: RoadMap, sighting: Sighting, cost: F64) {
  proved require @is_for(map)
  claim @is_for(map)

  (link, range) = (@off_road.link, @greatest_lag())
  map.grid.each_near(sighting.position, @radius, segment => {
    invariant @is_for(map)

    for edge in Edge.both_ways(segment) {
      if not map.is_open(edge) { continue }
      near = offsets_near_all(sighting.fixes, map.line(edge), @radius) else return
      @reached.push(Arrival { edge, range, cost, estimate: cost, link, via: no_link })
      _ = @offer(map, sighting, Guess {
        edge,
        offset: near.low,
        range,
        cost,
        link,
        via: @reached.size - 1,
      })
    }
  })
}

// Moves the guess forward to the sighting, and keeps it if it's among the best. Returns false if
// the rest of its edge doesn't come close enough while it's in range.
fn Matcher.offer(edit self, map: RoadMap, sighting: Sighting, guess: Guess) -> Bool {
  proved require @is_for(map), @can_follow(map, guess)
  claim @is_for(map)

  line = map.line(guess.edge)
  near = offsets_near_all(sighting.fixes, line, @radius) else return false
  if near.high < guess.offset { return false }

  offset = max(guess.offset, near.low)
  driven = F64(offset - guess.offset)
  if driven > guess.range { return false }

  misfit = sideways_cost_per_centimeter * line.sideways_distance(sighting.position)
  moved = Guess { ..guess, offset, range: guess.range - driven, cost: guess.cost + driven + misfit }
  @best_offer = min(@best_offer, moved.cost)

  var rival = @offers.find_where(other => other.edge == moved.edge)
  if rival is none and @offers.size == most_guesses {
    rival = @offers.find_max_by(other => other.cost)
  }

  match rival {
    none => @offers.push(moved)
    some(index) => if moved.cost < @offers[index].cost { @offers[index] = moved }
  }

  true
}

// Ends a sighting, by making the good offers the new guesses and writing their histories.
fn Matcher.commit(edit self, map: ProofOnly<RoadMap>, off_road: Past) {
  proved require @is_for(map), @history.has(off_road.link)
  claim @is_for(map)

  // Being off-road costs more than the worst fit to a road.
  @off_road = Past {
    link: @history.add(off_road.link, :off_road),
    cost: off_road.cost + F64(@radius),
  }

  @guesses.clear()
  for offer in @offers {
    if offer.cost > @best_offer + @beam() { continue }

    entered = @history.add_path(offer.link, @reached, offer.via)
    link = @history.add(entered, :seen(offer.offset))
    @guesses.push(Guess { ..offer, link, via: no_link })
  }

  @offers.clear()
  @frontier.clear()
  @reached.clear()
  @best_offer = F64.infinity()
}
