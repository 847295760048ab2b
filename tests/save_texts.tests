// The text of saves, and helpers that write or edit one. Callers have texts like these in their
// databases, so later versions have to go on reading them. Don't edit a text to make a test pass.

import json
import prorate { Period, Terms }
import ./helpers { even, span }

// An old save, which is one with no `settled` field. It caught up to 30 after its first period.
pub const old_caught_up_save =
  `{"terms":{"amount":30,"span":{"start":0,"end":2},"stretches":[],"pauses":[],`
    + `"usual_weight":100},"origin":{"time":0,"total":0},"periods":[`
    + `{"span":{"start":0,"end":1},"share":10,"correction":0},`
    + `{"span":{"start":1,"end":2},"share":20,"correction":5}],"closed_count":1}`

// An old save that caught up to 600, and whose correction is still open.
pub const old_open_correction_save =
  `{"terms":{"amount":600,"span":{"start":0,"end":30},"stretches":[],"pauses":[],`
    + `"usual_weight":100},"origin":{"time":0,"total":0},"periods":[`
    + `{"span":{"start":0,"end":10},"share":100,"correction":0},`
    + `{"span":{"start":10,"end":20},"share":300,"correction":100},`
    + `{"span":{"start":20,"end":30},"share":200,"correction":0}],"closed_count":1}`

// An old save with a stretch and a pause, which spread forward. What's left after the origin is -5,
// which a boundary cuts in half.
pub const old_weighted_save = `{"terms":{"amount":5,"span":{"start":-1,"end":5},`
  + `"stretches":[{"span":{"start":3,"end":9},"weight":7}],"pauses":[{"start":2,"end":4}],`
  + `"usual_weight":7},"origin":{"time":1,"total":10},"periods":[`
  + `{"span":{"start":0,"end":1},"share":10,"correction":0},`
  + `{"span":{"start":1,"end":3},"share":-3,"correction":0},`
  + `{"span":{"start":3,"end":5},"share":-2,"correction":0}],"closed_count":2}`

// This is from before there were changes. It spread 700 forward from 10, and was closed through 20.
pub const spread_forward_save =
  `{"terms":{"amount":700,"span":{"start":0,"end":40},"stretches":[],"pauses":[],`
    + `"usual_weight":100},"origin":{"time":10,"total":100},"periods":[`
    + `{"span":{"start":0,"end":10},"share":100,"correction":0},`
    + `{"span":{"start":10,"end":20},"share":200,"correction":0},`
    + `{"span":{"start":20,"end":30},"share":200,"correction":0},`
    + `{"span":{"start":30,"end":40},"share":200,"correction":0}],"closed_count":2,`
    + `"settled":{"count":1,"total":100}}`

// This spread 700 forward from 10, was closed through 30, and then changed from 15 and from 27.
pub const twice_changed_save =
  `{"terms":{"amount":700,"span":{"start":0,"end":40},"stretches":[],"pauses":[],`
    + `"usual_weight":100},"origin":{"time":10,"total":100},"periods":[`
    + `{"span":{"start":0,"end":10},"share":100,"correction":0},`
    + `{"span":{"start":10,"end":20},"share":200,"correction":0},`
    + `{"span":{"start":20,"end":30},"share":200,"correction":0},`
    + `{"span":{"start":30,"end":40},"share":-50,"correction":-128}],"closed_count":3,`
    + `"settled":{"count":3,"total":500,"origin_count":1},"changes":[`
    + `{"terms":{"amount":450,"span":{"start":0,"end":39},"stretches":[],"pauses":[],`
    + `"usual_weight":100},"origin":{"time":15,"total":200}},`
    + `{"terms":{"amount":450,"span":{"start":0,"end":35},"stretches":[],"pauses":[],`
    + `"usual_weight":100},"origin":{"time":27,"total":325}}]}`

// This was closed through 3, which is past its only period.
pub const closed_ahead_save =
  `{"terms":{"amount":30,"span":{"start":0,"end":2},"stretches":[],"pauses":[],`
    + `"usual_weight":100},"origin":{"time":0,"total":0},"periods":[`
    + `{"span":{"start":0,"end":2},"share":30,"correction":0}],"closed_count":1,`
    + `"settled":{"count":0,"total":0},"closed_ahead":3}`

// The end of a save that has every field that can be left out.
pub const full_save_ending = `"settled":{"count":2,"total":300,"origin_count":1},"changes":[`
  + `{"terms":{"amount":400,"span":{"start":0,"end":25},"stretches":[],"pauses":[],`
  + `"usual_weight":100},"origin":{"time":25,"total":400}}],"closed_ahead":55}`

// Returns a save as it was written before it had the field `settled`.
pub fn as_old_save(text: Str) -> Text { text.cut_text(`,"settled"`).0 + `}` }

// Returns an old save with the field that's written now.
pub fn with_settled(old_save: Str, count: Int, total: Int) -> Text {
  old_save.trim_suffix(`}`) + `,"settled":{"count":` + "{count}" + `,"total":` + "{total}" + `}}`
}

// Returns a save with more changes, each given by its terms, its date and what was earned by then.
pub fn with_changes(text: Str, changes: [(Terms, Int, Int)]) -> Text {
  listed = changes.map(((terms, time, total)) => {
    `{"terms":`
      + json.encode(terms)
      + `,"origin":{"time":`
      + "{time}"
      + `,"total":`
      + "{total}"
      + `}}`
  })

  text.trim_suffix(`}`) + `,"changes":[` + listed.join(",") + `]}`
}

// Returns an old save of an amount over 0..40, in four periods of 10.
pub fn written(
  amount: Int,
  origin: (Int, Int),
  shares: [Int],
  closed_count: Int,
  correction: Int = 0,
) -> Text {
  periods = List.filled_by(shares.size, i => Period {
    span: span(10 * i, 10 * i + 10),
    share: shares[i],
    correction: if i == closed_count { correction } else { 0 },
  })

  `{"terms":`
    + json.encode(even(amount, 0, 40))
    + `,"origin":{"time":`
    + "{origin.0}"
    + `,"total":`
    + "{origin.1}"
    + `},"periods":`
    + json.encode(periods)
    + `,"closed_count":`
    + "{closed_count}"
    + `}`
}
