import ./design { Ramp, Treasure }
import ./model
import ./samples { Sample }

fn line(sample: Sample, reward: Name) -> Text {
  json.encode(Disclosure.of(sample.draws()).rewards[reward])
}

test "without a guarantee, the wait is one over the chance and has no limit" {
  sample = Sample { ordinary: [37, 3, 0, 0], forced: [0, 0], after_misses: none }
  expect Disclosure.of(sample.draws()).rewards.keys() == ["gold", "sword"]
  expect line(sample, "sword")
    == `{"ordinary_draw":{"fraction":"3/40","percent":"7.5%"},`
      + `"guaranteed_draw":null,"overall_percent":"7.5%","expected_draws":"13.33","longest_wait":null}`
}

test "a reward that only the guarantee gives is listed, with no zero" {
  sample = Sample { ordinary: [1, 0, 0, 0], forced: [1, 0], after_misses: 9 }
  expect line(sample, "dragon")
    == `{"ordinary_draw":null,`
      + `"guaranteed_draw":{"fraction":"1/1","percent":"100%"},`
      + `"overall_percent":"10%","expected_draws":"10","longest_wait":10}`
  expect json.encode(Disclosure.of(sample.draws())).starts_with(
    `{"guarantee":{"any_of":["dragon","phoenix"],"within_draws":10,"overall_percent":"10%","expected_draws":"10"}`
  )
}

test "a reward that takes a thousand unlikely misses is still not shown as impossible" {
  sample = Sample { ordinary: [1, 0, 1_000_000_000, 0], forced: [0, 1], after_misses: 1_000 }
  expect line(sample, "phoenix")
    .contains(`"overall_percent":"<0.000001%","expected_draws":">1000000000000000"`)
}

test "a reward that takes a counter from before the event is listed, with no averages" {
  sample = Sample { ordinary: [0, 0, 1, 0], forced: [0, 1], after_misses: 9 }
  expect line(sample, "phoenix")
    == `{"ordinary_draw":null,`
      + `"guaranteed_draw":{"fraction":"1/1","percent":"100%"},`
      + `"overall_percent":null,"expected_draws":null,"longest_wait":null}`
}

// Generated designs have too few rewards to give many banners with misses, losses and rivals at
// once.
test "all that's told of each small banner agrees with a plain model" {
  set_time_limit(120s)
  (after_misses, ramp, after_losses) =
    each((2, none, 1), (5, some(Ramp { after_misses: 1, step: 4_000 }), 3))
  for banner in samples.small_banners(after_misses, ramp, after_losses) {
    treasure = Treasure { table: "common", guarantee: banner.guarantee }
    model.expect_true(Disclosure.of(banner.draws()), treasure, banner.tables())
  }
}
