// What answered when the crew pinged each run, and where that differs from the sheets.
import ./devices { Device }

pub data Answer { run: Text, address: u32 }

// Runs are spelled as on the sheets. One may be scanned and have no answers.
pub data Scan { runs: List<Text>, answers: List<Answer> }

// What the device would put in a scan, under each reading of its address.
fn possible_answers(device: Device) -> List<Answer> {
  device.address.reading.candidates().map(address => Answer { run: device.run, address })
}

// The answers that are no reading of a device on their run, by run in sheet order and by number.
pub fn Scan.unlisted(self, devices: [Device]) -> List<Answer> {
  var first_rows = Map<Text, Size>()
  for index, device in devices { _ = first_rows.get_or_insert(device.run, index) }

  listed = Set.of(devices.flat_map(possible_answers))
  @answers.filter(answer => not listed.has(answer)).sorted_by(answer => {
    (first_rows.get(answer.run) else panic("a scanned run is on a sheet"), answer.address)
  })
}

// The devices on scanned runs that can't have answered, however their addresses are read.
pub fn Scan.silent(self, devices: [Device]) -> List<Device> {
  runs = Set.of(@runs)
  answers = Set.of(@answers)
  devices.filter(device => {
    runs.has(device.run)
      and device.address.reading.is_known()
      and not possible_answers(device).any(answer => answers.has(answer))
  })
}
