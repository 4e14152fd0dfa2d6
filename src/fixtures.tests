// Short ways for tests to write sheets, devices, rigs and scans.
import ./devices { Device, Entry }
import ./rig { Link, Rig }
import ./scan_files
import ./scans { Scan }
import ./text_files { TextFile }

pub const header = "name,address,mask,run,ladder,locked,needs\n"

// Reads a device such as "10.0.0.1/24", which may be followed by "locked", "ladder" and "@RUN".
pub fn device(text: Str, name: Str = "device") -> Device {
  words = text.words().list()
  (address, mask) = words[0].cut('/')
  Device {
    name,
    address: Entry.of_address(address),
    mask: Entry.of_mask(mask else ""),
    run: words.first_where(word => word.starts_with("@"))?.trim_prefix("@") else "stage",
    needs_ladder: words.has("ladder"),
    is_locked: words.has("locked"),
  }
}

// The devices are named by their positions, as d0, d1 and so on. Each may be a Str or a Text.
pub fn rig_of<T: Shown>(devices: [T], links: [(Size, Size)]) -> Rig {
  Rig {
    devices: List.filled_by(devices.size, index => device("{devices[index]}", "d{index}")),
    links: links.map(((first, second)) => Link { first, second }),
  }
}

// A rig in which the first device needs each of the others.
pub fn star_of(devices: [Str]) -> Rig {
  rig_of(devices, List.filled_by(devices.size - 1, index => (0, index + 1)))
}

// The lines of a scan file, which follow "run: stage".
pub fn scan_of(rig: Rig, lines: [Str]) -> Scan {
  text = "run: stage\n{lines.join("\n")}"
  scan_files.load([TextFile { name: "scan.txt", text }], rig.devices)
}
