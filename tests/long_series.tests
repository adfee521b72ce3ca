// Compares long series of many shapes with a scan, as they're corrected and as they grow.
import random
import record_highs { Direction, Level, Series, Ties }
import ./model

// The slopes are gentle, so that they have ties.
type Shape = noise | flat | walk | rising | falling | hill | valley | sawtooth

// A series, and the plain lists that it should agree with.
type Trial {
  series: Series<Int>,
  values: List<Int> = [],
  weights: List<Int> = [],
  shape: Shape,
  planned_size: Size,
  rng: random.Rng,
}

fn Trial.new(shape: Shape, ties: Ties, size: Size, seed: u32) -> Trial {
  series = Series<Int>.new(ties)
  var trial = Trial { series, shape, planned_size: size, rng: random.new(seed) }
  for _ in 0..size { trial.push() }
  trial
}

// Starts again from a list of the same values, whose weights are all 1.
fn Trial.remake_from_list(edit self) {
  @series = Series.of(@values, @series.ties())
  @weights.fill(1)
}

fn Trial.next_value(edit self) -> Int {
  position = @values.size
  from_middle = (position - @planned_size / 2).abs()
  match @shape {
    :noise => @rng.below(200)
    :flat => 7
    :walk => (@values.last() else 0) + @rng.below(5) - 2
    :rising => position / 2 + @rng.below(3)
    :falling => -position / 2 + @rng.below(3)
    :hill => -from_middle / 3
    :valley => from_middle / 3
    :sawtooth => position % 50 + position / 700
  }
}

// Most weights are small, but some are at the limits of 32 bits or of 64.
fn Trial.next_weight(edit self) -> Int {
  if @rng.below(100) > 0 { return @rng.below(1000) - 300 }
  limits = [Int.min_value(), -(1 << 31) - 1, -(1 << 31), (1 << 31) - 1, 1 << 31, Int.max_value()]
  limits[@rng.below(limits.size)]
}

fn Trial.push(edit self) {
  value = @next_value()
  weight = @next_weight()
  @series.push(value, weight)
  @values.push(value)
  @weights.push(weight)
}

// Appends this many items in one batch, with their own weights or without.
fn Trial.push_batch(edit self, length: Int) {
  is_weighted = @rng.below(2) == 0
  var items = List<(Int, Int)>()
  for _ in 0..length {
    value = @next_value()
    weight = if is_weighted { @next_weight() } else { 1 }
    items.push((value, weight))
    @values.push(value)
    @weights.push(weight)
  }

  if is_weighted {
    @series.push_all_weighted(items)
  } else {
    @series.push_all(items.map(item => item.0))
  }
}

fn Trial.set(edit self, position: Int, value: Int) {
  @series.set(position, value)
  @values[position] = value
}

// Random positions are seldom records from far away, so half of these are picked from a scan.
fn Trial.pick_position(edit self) -> Int {
  start = @rng.below(@values.size)
  if @rng.below(2) == 0 { return start }
  direction = Direction.all[@rng.below(2)]
  count = @series.count(start, direction)
  n = if @rng.below(2) == 0 { count - 1 } else { @rng.below(count) }
  @series.nth(start, n, direction) else panic("that record exists")
}

// Makes a random change, and returns the position that it changed.
fn Trial.change(edit self) -> Int {
  position = @pick_position()
  match @rng.below(6) {
    0 | 1 => @set(position, @values[position] + @rng.below(9) - 4)
    2 => @set(position, @values[@pick_position()] + @rng.below(3) - 1)
    3 => @set(position, @values[position] + @rng.below(2001) - 1000)
    4 => {
      @weights[position] = @next_weight()
      @series.set_weight(position, @weights[position])
    }
    else => {
      for _ in 0..=@rng.below(20) { @push() }
      return @values.size - 1
    }
  }

  position
}

fn Trial.expect_matches_from(edit self, start: Int) {
  expect @series.get(start) == @values[start] and @series.get_weight(start) == @weights[start]
  for direction in Direction.all {
    records = model.scan(@values, @series.ties(), start, direction)
    expect @series.count(start, direction) == records.size
    expect @series.total_weight(start, direction) == model.total_weight(@weights, records)
    expect @series.records(start, direction) == records
    expect @series.next_record(start, direction) == records.get(1)
    expect @series.reign(start, direction) == model.reign(@values, @series.ties(), start, direction)
    for n in [@rng.below(records.size), records.size - 1, records.size] {
      expect @series.nth(start, n, direction) == records.get(n)
    }

    @expect_window_matches(start, direction)
  }
}

// A level close to one of the values, or now and then none.
fn Trial.pick_level(edit self) -> Int? {
  if @rng.below(3) == 0 { none } else { @values[@pick_position()] + @rng.below(3) - 1 }
}

fn Trial.records_over(self, start: Int, direction: Direction, end: Int, bar: Int?) -> List<Int> {
  @series.records(start, direction, end, if bar is some(value) { Level.of(value) } else { none })
}

fn Trial.expect_window_matches(edit self, start: Int, direction: Direction) {
  ahead = if direction == :forward { @values.size - start } else { start + 1 }
  length = @rng.below(ahead + 1)
  end = start + direction.step * length
  bar = @pick_level()
  level = if bar is some(value) { Level.of(value) } else { none }
  records = model.window(@values, @series.ties(), start, direction, end, bar)
  expect @series.records(start, direction, end, level) == records
  expect @series.count(start, direction, end, level) == records.size
  expect @series.total_weight(start, direction, end, level) == model.total_weight(@weights, records)
  expect @series.best(start, direction, end, level) == records.last()
  for n in [@rng.below(records.size + 1), records.size - 1, records.size] {
    expect @series.nth(start, n, direction, end, level) == records.get(n)
  }

  // Cut in two, it has the same records.
  cut = start + direction.step * @rng.below(length + 1)
  best_so_far = @series.best(start, direction, cut, level).map(best => @values[best]) else bar
  expect @records_over(start, direction, cut, bar) + @records_over(cut, direction, end, best_so_far)
    == records
}

fn Trial.run(edit self, changes: Int) {
  for _ in 0..changes {
    position = @change()
    nearby = (position + @rng.below(200) - 100).clamp(0, @values.size - 1)
    @expect_matches_from(nearby)
    @expect_matches_from(@rng.below(@values.size))
  }

  @expect_matches_from(0)
  @expect_matches_from(@values.size - 1)
}

type Length = Int where 1 <= it <= 2500

test "any shape and length" (shape: Shape, ties: Ties, size: Length, seed: u32) {
  set_time_limit(120s)
  var trial = Trial.new(shape, ties, size, seed)
  trial.run(20)
}

test "any shape and length, made from a list" (shape: Shape, ties: Ties, size: Length, seed: u32) {
  set_time_limit(120s)
  var trial = Trial.new(shape, ties, size, seed)
  trial.remake_from_list()
  trial.expect_matches_from(0)
  trial.run(5)
}

test "any shape and length, with batches" (shape: Shape, ties: Ties, size: Length, seed: u32) {
  set_time_limit(120s)
  var trial = Trial.new(shape, ties, size / 8 + 1, seed)
  trial.planned_size = size
  for longest in [3, 40, size, 40] {
    trial.push_batch(trial.rng.below(longest + 1))
    expect trial.series.size() == trial.values.size and trial.series.ties() == ties
    trial.run(2)
  }
}

test "every shape, as it grows past a power of two" {
  set_time_limit(120s)
  var trial = Trial.new(each(Shape.all), each(Ties.all), each(20, 1000, 2000), 1)
  trial.run(60)
}

// The series moves its values about, and mustn't ask its callers to let it copy them.
fn append_and_correct<T: Ordered + Owned>(
  edit series: Series<T>,
  position: Int,
  take first: T,
  take second: T,
) {
  series.push(first)
  series.set(position, second)
}

fn append_batches<T: Ordered + Owned>(
  edit series: Series<T>,
  take values: List<T>,
  take items: List<(T, Int)>,
) {
  series.push_all(values)
  series.push_all_weighted(items)
}

fn expect_keeps<T: Ordered + Owned + Copy>(ties: Ties, choices: [T], is_same: fn(T, T) -> Bool) {
  var rng = random.new(3)
  var values = List.filled_by(1000, _ => choices[rng.below(choices.size)])
  var series = Series.of(values, ties)
  batch = List.filled_by(70, _ => choices[rng.below(choices.size)])
  append_batches(edit series, batch[..35], batch[35..].map(value => (value, 2)))
  values.extend(batch)
  for _ in 0..100 {
    (position, first, second) =
      (rng.below(values.size), rng.below(choices.size), rng.below(choices.size))
    append_and_correct(edit series, position, choices[first], choices[second])
    values.push(choices[first])
    values[position] = choices[second]
    for direction in Direction.all {
      records = model.scan(values, ties, position, direction)
      expect series.records(position, direction) == records
      expect series.count(position, direction) == records.size

      end = if direction == :forward { (position + values.size) / 2 } else { position / 2 }
      expect series.records(position, direction, end, Level.of(choices[first]))
        == model.window(values, ties, position, direction, end, choices[first])
    }
  }

  for position, value in values {
    expect series.get(position) is some(stored) and is_same(stored, value)
  }
}

test "floats and texts are ranked across groups, and the two zeros are never mixed up" {
  ties = each(Ties.all)
  expect_keeps(ties, [-F64.infinity(), -1.5, -0.0, 0.0], (a, b) => a.bits() == b.bits())
  expect_keeps(ties, List.filled_by(300, n => "item {n}"), (a, b) => a == b)
}

// The claims aren't proved for these types.
test "narrow, wide and compound values are ranked across groups" {
  ties = each(Ties.all)
  expect_keeps(ties, [false, true], (a, b) => a == b)
  expect_keeps<u8>(ties, [0, 127, 128, 255], (a, b) => a == b)
  expect_keeps<u64>(ties, [0, 1 << 63, u64.max_value()], (a, b) => a == b)
  expect_keeps<i128>(ties, [-(1 << 64), -1, 0, 1 << 64], (a, b) => a == b)
  expect_keeps<(F64, Text)>(
    ties,
    [(-0.0, "a"), (0.0, "a"), (0.0, ""), (-0.0, "b"), (-1.0, "c")],
    (a, b) => a.0.bits() == b.0.bits() and a.1 == b.1,
  )
}
