// A turn is fixed by where it takes a few points that span the rest, which we call anchors. This
// module finds the actual landmarks that the anchors could be, by their lengths and angles.

import math
import ../align/budget { Budget }
import ../align/problem { Problem, rounding }
import ../linear/vector { Vector }
import ./landmarks { Landmarks }

// An anchor that's perpendicular to the earlier ones counts as if this were its cosine with them.
const weakest_link = 1e-4

// A turn that's fitted to well spread anchors moves another point by up to this times their noise.
pub const least_drift = 10.0
const steps_to_sort_an_item = 8

type Anchor {
  at: Int,
  point: Vector,
  weight: F64,
  profile: List<F64>,
  profile_length: F64,
  // How badly each actual landmark's profile fits this one's, for those that have been tried.
  profile_mismatches: Map<Int, F64> = Map(),
}

// A mismatch is a lower bound on the distance between the two sets of landmarks, under any turn
// that makes this choice.
type Choice { source: Int, sign: F64, mismatch: F64 }

// A depth-first search for the anchors' partners, which tries the likeliest first.
pub type Matcher {
  problem: read Problem,
  actual: List<Vector>,
  actual_size: F64,
  profile_lengths: List<F64>,
  anchors: List<Anchor>,
  // How many times the anchors' noise another point may be moved, by a turn that's fitted to them.
  pub readonly drift: F64,
  slack: F64 = 0.0,
  // Whether just one is tried of any partners that differ only by noise.
  skips_repeats: Bool = false,
  // Each partner that has been chosen so far, and its signed point.
  chosen: List<Choice> = [],
  partners: List<Vector> = [],
  // For each depth, the choices that are still to be tried, with the best last.
  pending: List<List<Choice>> = [],
  // Each match that has been returned, at any slack.
  returned: Set<List<(Int, Bool)>> = Set(),
}

pub fn Matcher.new(problem: Problem, marks: Landmarks) -> Matcher {
  from problem

  (positions, leverage) = choose_anchors(marks)
  anchors = positions.map(at => {
    dots = profile(problem, marks.expected, at)
    Anchor {
      at,
      point: marks.expected[at],
      weight: marks.weights[at],
      profile: dots,
      profile_length: vector.length(dots),
    }
  })

  Matcher {
    problem,
    actual: marks.actual,
    actual_size: vector.total_length(marks.actual),
    profile_lengths: landmarks.profile_lengths(marks.actual),
    anchors,
    drift: max(least_drift, 4.0 * leverage),
  }
}

pub fn Matcher.weighted_anchors(self) -> List<Vector> {
  @weighted(@anchors.map(anchor => anchor.point))
}

// The anchors or their partners, made ready to have a turn fitted to them.
fn Matcher.weighted(self, points: [Vector]) -> List<Vector> {
  List.filled_by(points.size, depth => vector.scaled(points[depth], @anchors[depth].weight))
}

// Starts over, to find every further match that could leave the landmarks within `slack` of each
// other.
pub fn Matcher.restart(edit self, slack: F64, edit work: Budget, skips_repeats: Bool = false) {
  @slack = slack
  @skips_repeats = skips_repeats
  @chosen.clear()
  @partners.clear()
  @pending.clear()
  if not @anchors.is_empty() { @pending.push(@next_choices(edit work)) }
}

// Returns a weighted partner for each anchor, or none if the matches or the budget have run out.
pub fn Matcher.next(edit self, edit work: Budget) -> List<Vector>? {
  while not @pending.is_empty() and not work.is_spent() {
    depth = @pending.size - 1
    choice = @pending[depth].pop() else {
      @pending.truncate(depth)
      continue
    }

    // Most points can be turned down by their profile's length, without working the profile out.
    if @least_profile_mismatch(depth, choice.source) > @slack { continue }
    if @skips_repeats { @drop_repeats(depth, choice) }
    if @profile_mismatch(depth, choice.source, edit work) > @slack { continue }
    @chosen.truncate(depth)
    @chosen.push(choice)
    @partners.truncate(depth)
    @partners.push(vector.scaled(@actual[choice.source], choice.sign))
    if @partners.size < @anchors.size {
      @pending.push(@next_choices(edit work))
    } else if @returned.add(@chosen.map(made => (made.source, made.sign < 0.0))) {
      return @weighted(@partners)
    }
  }

  none
}

pub fn Matcher.is_finished(self) -> Bool { @pending.is_empty() }

fn Matcher.drop_repeats(edit self, depth: Int, tried: Choice) {
  point = vector.scaled(@actual[tried.source], tried.sign)
  gap = @problem.noise_gap / @anchors[depth].weight
  @pending[depth].retain(other => {
    vector.squared_gap(point, @actual[other.source], other.sign) > gap * gap
  })
}

fn Matcher.next_choices(self, edit work: Budget) -> List<Choice> {
  at = @anchors[@partners.size].at
  signs: [F64] = if @problem.allowed.sign or @problem.values.is_tied(at) {
    [-1.0, 1.0]
  } else {
    [1.0]
  }

  (first, end) = @problem.source_range(at)
  var choices = List<Choice>()
  for source in first..end {
    work.spend(1)
    if not @problem.values.may_pair(at, source) or @chosen.any(made => made.source == source) {
      continue
    }

    for sign in signs {
      mismatch = @mismatch(@actual[source], sign, edit work)
      if mismatch <= @slack { choices.push(Choice { source, sign, mismatch }) }
    }
  }

  choices.sorted_by(choice => -choice.mismatch)
}

// Compares a point's length and its angles with those of the next anchor. It stops at the slack.
fn Matcher.mismatch(self, point: [F64], sign: F64, edit work: Budget) -> F64 {
  anchor = @anchors[@partners.size].point
  length = vector.length(point)
  var worst = (vector.length(anchor) - length).abs()
  for depth, partner in @partners {
    if worst > @slack { break }
    work.spend(2)
    earlier = @anchors[depth].point
    gap = math.dot(anchor, earlier) - sign * math.dot(point, partner)
    worst = max(worst, gap.abs() / (vector.length(earlier) + length))
    if not @problem.allowed.rotation {
      work.spend(16)
      move = vector.difference(anchor, vector.scaled(point, sign))
      worst = max(worst, mirror_mismatch(move, vector.difference(earlier, partner)))
    }
  }

  worst
}

// A single mirror moves every point along the same line.
fn mirror_mismatch(first_move: [F64], second_move: [F64]) -> F64 {
  min(distance_from_line(first_move, second_move), distance_from_line(second_move, first_move))
    / 2.0
}

fn distance_from_line(point: [F64], line: [F64]) -> F64 {
  unit = vector.direction(line)
  vector.squared_gap(point, unit, math.dot(point, unit)).sqrt()
}

fn Matcher.least_profile_mismatch(self, depth: Int, source: Int) -> F64 {
  (@anchors[depth].profile_length - @profile_lengths[source]).abs() / @profile_unit(depth)
}

fn Matcher.profile_unit(self, depth: Int) -> F64 {
  vector.length(@anchors[depth].point) + @actual_size
}

fn Matcher.profile_mismatch(edit self, depth: Int, source: Int, edit work: Budget) -> F64 {
  unit = @profile_unit(depth)
  edit anchor = @anchors[depth]
  if anchor.profile_mismatches.get(source) is some(known) { return known }

  work.spend(steps_to_sort_an_item * @actual.size)
  mismatch = vector.distance(anchor.profile, profile(@problem, @actual, source)) / unit
  anchor.profile_mismatches[source] = mismatch
  mismatch
}

// How all the points look from one of them: its dot products, without any free signs or order.
fn profile(problem: Problem, points: [Vector], at: Int) -> List<F64> {
  has_free_signs = problem.allowed.sign or not problem.values.ties.is_empty()
  var dots = points.map(point => math.dot(point, points[at]))
  if has_free_signs { dots = dots.map(dot => dot.abs()) }
  if problem.allowed.order { dots.sort_by(dot => dot) }
  dots
}

// Each anchor is far from the span of the earlier ones, so that together they fix the turn firmly.
// If it can be, it's also far from perpendicular to one of them, so that their angle gives its sign
// away. Otherwise the search would have to try every choice of signs. That may pass over a much
// further point, so this also returns the most times further that one was.
fn choose_anchors(marks: Landmarks) -> (List<Int>, F64) {
  points = marks.expected
  directions = vector.directions(points)

  // A short vector makes a poor anchor even if its length is free, since noise turns it further.
  var rests = List.filled_by(points.size, at => vector.scaled(points[at], marks.weights[at]))
  var links = List.filled(points.size, weakest_link), anchors = List<Int>(), leverage = 1.0
  for _ in 0..vector.width(points) {
    reaches = rests.map(rest => vector.length(rest))
    merits = List.filled_by(points.size, at => max(reaches[at] - rounding, 0.0) * links[at])
    next = merits.find_max_by(merit => merit) else break
    if merits[next] == 0.0 { break }

    anchors.push(next)
    leverage = max(leverage, vector.largest_magnitude(reaches) / reaches[next])
    new_direction = vector.direction(rests[next])
    for at in 0..points.size {
      vector.add_multiple(edit rests[at], new_direction, -math.dot(rests[at], new_direction))
      links[at] = max(links[at], math.dot(directions[at], directions[next]).abs())
    }
  }

  (anchors, leverage)
}
