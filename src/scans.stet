// What answered when the crew pinged each run, and where that differs from the sheets.

pub data Answer { run: Text, address: u32 }

// Runs are spelled as on the sheets. One may be scanned and have no answers.
pub data Scan { runs: List<Text>, answers: List<Answer> }
