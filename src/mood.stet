// How each mood types. Times are in milliseconds.
//
// - key_ms is the usual time between keys, and rush_ms is the least that the typist can manage.
// - unevenness is the percentage by which a time may differ from the usual one.
// - regret_ms is spent looking at a draft before changing it, and hover_ms before sending it.
// - patience is how many good characters the typist would rather retype than move the cursor.
// - slips counts mistakes in a thousand letters, and run_on is the most letters that follow one
//   before the typist notices.
pub table Mood | key_ms: Int | rush_ms: Int | unevenness: Int | regret_ms: Int | hover_ms: Int
    | patience: Int | slips: Int | run_on: Int {
  calm    | 170 | 85  | 25 | 1100 | 700  | 4  | 12  | 1
  nervous | 150 | 80  | 55 | 1500 | 2000 | 8  | 45  | 2
  sad     | 270 | 125 | 40 | 2400 | 2600 | 10 | 25  | 1
  angry   | 100 | 50  | 30 | 500  | 250  | 24 | 65  | 4
  tipsy   | 230 | 125 | 70 | 1000 | 500  | 40 | 130 | 3
}
