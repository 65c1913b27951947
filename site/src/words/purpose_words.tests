import random { Rng }
import ../model/pose { Parting }
import ../rules/diagnosis { Place, diagnose }
import ../rules/fit
import ../rules/gauge { mount_for }
import ../rules/referral { call_for }
import ../rules/samples { drawn_survey, seen_in, step }
import ../rules/survey { Crack, Gap, Step }
import ../sentences { reassures }
import ./finding_words
import ./gauge_words { instrument }
import ./joint_words
import ./referral_words

const patterns = catalogue.build()

fn purpose_of(gauge: Gauge, survey: Survey, found: Diagnosis) -> Text {
  purpose(gauge, survey, found, trend.confirmations(survey.logbook), patterns)
}

test "any survey is referred to an engineer, and nothing in its plan reassures" (survey: Survey) {
  found = diagnose(survey, patterns.predictions)
  call = call_for(survey)
  referral = referral_words.sentence(call.reason)

  var said = referral_words.routine(call.urgency)
    + [referral, finding_words.headline(survey, found), finding_words.grounds(survey, found)]
  for gauge in plan.gauges(survey, found) {
    said.push(instrument(gauge))
    said.push(purpose_of(gauge, survey, found))
  }

  expect referral.contains("structural engineer")
  expect not said.any(sentence => reassures(sentence))
}

test "a leaning pier's wall should both open and slide" {
  // The pier turns by 1/4.3 for a unit at its capital, 10.5 below the wall's top and 2.4 to its
  // side.
  pose = patterns.poses[
    patterns.predictions.find_where(it => it.cause == :single(:left_leaned))
      else panic("it's catalogued")
  ]
  expect forecast_words(:wall, forecast(Mount { spot: :top, reads_slide: true }, [
    pose.parting(:wall),
  ])) == "Should open about 24 mm and slide about 6 mm for each 10 mm that the capital moves."
}

// The words for a joint that opens evenly, and slides as far, by each of these in 10 mm.
fn evenly(millimetres: [F64]) -> Text {
  partings = millimetres.map(it => Parting { top: it / 10.0, bottom: it / 10.0, slip: it / 10.0 })
  forecast_words(:wall, forecast(Mount { spot: :top, reads_slide: true }, partings))
}

test "each end of a range is rounded by itself, and ends that round alike are one figure" {
  cases: List<(List<F64>, Text)> = [
    ([6.6, 0.44, 2.0], "0.4 to 7"),
    ([0.76, 0.84], "0.8"),
    ([4.96, 5.2], "5"),
    ([-1e-15, 0.4], "0.0 to 0.4"),
  ]

  for (millimetres, range) in cases {
    expect evenly(millimetres)
      == "Should open about {range} mm and slide about {range} mm for each 10 mm that the capital moves."
  }
}

// How far the joint opens where these words put a gauge. It's none if they name no one place.
fn opening_at(words: Str, parting: Parting) -> F64? {
  if words.contains("across the middle") { return (parting.top + parting.bottom) / 2.0 }
  if words.contains("at the top") or words.contains("at the outer edge") { return parting.top }
  if words.contains("at the bottom") or words.contains("at the inner edge") {
    return parting.bottom
  }

  if parting.top.is_near(parting.bottom, 0.01) { parting.top } else { none }
}

// A figure that's left out counts as zero, and one that's given is rounded.
fn expect_figure(words: Str, verb: Str, millimetres: F64) {
  rest = words.cut_text("{verb} about ").1 else "0"
  figure = rest.cut(' ').0.to_float() else panic("a figure follows")
  expect figure.is_near(millimetres, if millimetres < 5.0 { 0.1 } else { 0.5 })
}

fn gauge_on(crack: Place, survey: Survey) -> Gauge {
  match crack {
    :joint(joint) => :across(joint, mount_for(survey.crack(joint) else panic("it's cracked")))
    :elsewhere(note) => :noted(note, twin: 0)
  }
}

fn every_crack() -> List<Crack> {
  var cracks = List<Crack>()
  for gap in Gap.all {
    for step in Step.all {
      if gap != :shut or step != :flush { cracks.push(Crack { gap, step }) }
    }
  }

  cracks
}

test "each forecast is what its own gauge would read, however the crack was reported" {
  var checked = 0
  for index, pattern in patterns.predictions {
    if pattern.cause.is_pair() { continue }
    pose = patterns.poses[index]
    for joint in Joint.all {
      for crack in every_crack().filter(it => pattern.sign(joint).explains(it)) {
        var survey = seen_in(pattern)
        survey.record(joint, :cracked(crack))
        gauge = gauge_on(:joint(joint), survey)
        fitted = instrument(gauge)
        expected = purpose(gauge, survey, diagnose(survey, [pattern]), [], Catalogue {
          predictions: [pattern],
          poses: [pose],
        })

        parting = pose.parting(joint)
        opening = opening_at("{fitted} {expected}", parting)
        expect opening is not none
        expect_figure(expected, "open", (opening else 0.0) * 10.0)
        slide = if fitted.starts_with("Two-way") { parting.slip.abs() } else { 0.0 }
        expect_figure(expected, "slide", slide * 10.0)
        checked += 1
      }
    }
  }

  expect checked > 1000
}

// The ends of the range that follows this verb. A single figure is both ends.
fn quoted_range(words: Str, verb: Str) -> (F64, F64)? {
  rest = try words.cut_text("{verb} about ").1
  figures = rest.cut_text(" mm").0.split_text(" to ").list()
  expect not figures.any(figure => figure.starts_with("-"))
  ends = figures.map(figure => figure.to_float() else panic("it's a figure"))
  expect ends.size == 1 or ends.size == 2 and ends[0] < ends[1]
  (ends[0], ends[ends.size - 1])
}

fn rounds_to(figure: F64, millimetres: F64) -> Bool {
  figure.is_near(millimetres, if millimetres < 5.0 { 0.0501 } else { 0.5001 })
}

// The words have to cover each of these readings, and no more. Returns whether they give a range.
fn expect_range(words: Str, verb: Str, readings: [F64]) -> Bool {
  (least, most) =
    (readings.min() else panic("there's one"), readings.max() else panic("there's one"))
  quoted = quoted_range(words, verb)
  expect (quoted is not none) == (most >= 0.1)
  (from, to) = quoted else return false
  expect rounds_to(from, least) and rounds_to(to, most)
  from != to
}

// How a joint parts in each pattern that has its crack, and has no more doubt than any other.
fn likeliest_partings(joint: Joint, survey: Survey) -> List<Parting> {
  credible = List
    .filled_by(patterns.predictions.size, i => fit.measure(survey, patterns.predictions[i], i))
    .filter(it => it.is_credible())
  least_doubt = credible.map(it => it.doubt()).min()
  crack = survey.crack(joint) else panic("it's cracked")
  credible
    .filter(
      it => it.doubt() == least_doubt and patterns.predictions[it.index].sign(joint).explains(crack)
    )
    .map(it => patterns.poses[it.index].parting(joint))
}

// One movement's cracks, with many joints hidden, many shapes unclear, and perhaps a stray crack.
fn vague_survey(edit rng: Rng) -> Survey {
  singles = patterns.predictions.filter(it => not it.cause.is_pair())
  var survey = seen_in(singles[rng.below(singles.size)])
  for joint in Joint.all {
    if rng.chance(0.6) {
      survey.record(joint, :unseen)
    } else if survey.crack(joint) is some(crack) and crack.gap != :shut and rng.chance(0.5) {
      survey.record(joint, :cracked(Crack { ..crack, gap: :unclear }))
    } else if rng.chance(0.1) {
      survey.record(joint, :cracked(rng.sample(every_crack(), 1)[0]))
    }
  }

  survey
}

test "a pier that moves in any of the likeliest ways gives readings within the forecast" {
  set_time_limit(120s)
  var rng = random.new(3), ranges = 0, ends_named = 0, ends_disputed = 0
  for _ in 0..400 {
    survey = vague_survey(edit rng)
    found = diagnose(survey, patterns.predictions)
    best = found.proposal else continue
    for joint in found.explained {
      gauge = gauge_on(:joint(joint), survey)
      (fitted, words) = (instrument(gauge), purpose_of(gauge, survey, found))
      if best.cause.is_pair() {
        expect not words.contains("mm")
        continue
      }

      partings = likeliest_partings(joint, survey)
      is_at_each_end = fitted.contains("at each end")
      openings = partings.map(it => if is_at_each_end {
        it.width()
      } else {
        opening_at(fitted, it) else panic("it has a place")
      })

      slides = partings.map(it => if fitted.starts_with("Two-way") { it.slip.abs() } else { 0.0 })
      if expect_range(words, "open", openings.map(it => it * 10.0)) { ranges += 1 }
      if expect_range(words, "slide", slides.map(it => it * 10.0)) { ranges += 1 }

      tapers = partings.map(it => (it.top - it.bottom) * 10.0)
      names_top = words.contains("at the {joint_words.top_of(joint)}")
      names_bottom = words.contains("at the {joint_words.bottom_of(joint)}")
      expect names_top == (is_at_each_end and tapers.all(it => it >= 0.1))
      expect names_bottom == (is_at_each_end and tapers.all(it => it <= -0.1))
      if names_top or names_bottom {
        ends_named += 1
      } else if is_at_each_end and tapers.any(it => it.abs() >= 0.1) {
        ends_disputed += 1
      }
    }
  }

  expect ranges > 100 and ends_named > 10 and ends_disputed > 10
}

// The joints where some pattern that needs no other movement than these has the reported crack.
fn cracks_within(movements: [Movement], survey: Survey) -> List<Joint> {
  patterns.predictions
    .filter(it => it.cause.movements().all(movement => movements.has(movement)))
    .flat_map(it => fit.joints_with(:explained, survey, it))
}

test "beside a proposal, another cause is blamed for just the cracks that it can't make" {
  var rng = random.new(2), blamed = 0, spared = 0
  for _ in 0..300 {
    var survey = drawn_survey(edit rng)
    stray = rng.sample(every_crack(), 1)[0]
    survey.record(Joint.all[rng.below(Joint.all.size)], :cracked(stray))
    found = diagnose(survey, patterns.predictions)
    best = found.proposal else continue
    possible = cracks_within(best.cause.movements(), survey)
    for crack in found.unexplained {
      is_impossible = crack is :joint(joint) and not possible.has(joint)
      words = purpose_of(gauge_on(crack, survey), survey, found)
      expect words.starts_with("Unexplained.")
      expect words.contains("another cause") == is_impossible
      if is_impossible { blamed += 1 } else if crack is :joint(_) { spared += 1 }
    }
  }

  expect blamed > 10 and spared > 10
}
