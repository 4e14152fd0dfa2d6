// What answered when the crew pinged each run, and where that differs from the sheets.
import ./devices { Device }

pub data Answer { run: Text, address: u32 }

// Runs are spelled as on the sheets. One may be scanned and have no answers.
pub data Scan { runs: List<Text>, answers: List<Answer> }

pub spec fn is_reading_of(device: Device, answer: Answer) -> Bool {
  device.run == answer.run and device.address.reading.candidates().has(answer.address)
}

pub spec fn is_on_sheets(devices: [Device], answer: Answer) -> Bool {
  any device in devices { is_reading_of(device, answer) }
}

pub spec fn Scan.has_missed(self, device: Device) -> Bool {
  @runs.has(device.run)
    and device.address.reading is :plain(_) | :padded(_, _) | :settled(_, _)
    and every answer in @answers { not is_reading_of(device, answer) }
}

// What the device would put in a scan, under each reading of its address.
fn possible_answers(device: Device) -> List<Answer> {
  claim every answer: Answer { result.has(answer) == is_reading_of(device, answer) }

  device.address.reading.candidates().map(address => Answer { run: device.run, address })
}

// The answers that are no reading of a device on their run, by run in sheet order and by number.
pub fn Scan.unlisted(self, devices: [Device]) -> List<Answer> {
  claim every answer in @answers { is_on_sheets(devices, answer) or result.has(answer) }
  claim every answer in result { @answers.has(answer) and not is_on_sheets(devices, answer) }

  var first_rows = Map<Text, Size>()
  for index, device in devices { _ = first_rows.get_or_insert(device.run, index) }

  listed = Set.of(devices.flat_map(possible_answers))
  @answers.filter(answer => not listed.has(answer)).sorted_by(answer => {
    (first_rows.get(answer.run) else panic("a scanned run is on a sheet"), answer.address)
  })
}

// The devices on scanned runs that can't have answered, however their addresses are read.
pub fn Scan.silent(self, devices: [Device]) -> List<Device> {
  claim result == devices.filter(device => @has_missed(device))

  runs = Set.of(@runs)
  answers = Set.of(@answers)
  prove every device in devices {
    (any answer in answers { is_reading_of(device, answer) })
      == any answer in @answers { is_reading_of(device, answer) }
  }

  devices.filter(device => {
    runs.has(device.run) and device.address.reading.is_known() and not is_among(answers, device)
  })
}

fn is_among(answers: Set<Answer>, device: Device) -> Bool {
  claim result == any answer in answers { is_reading_of(device, answer) }

  possible_answers(device).any(answer => answers.has(answer))
}
