// Reads an input that's written as a difference prints it, such as `r0=0xc8 c=1`.
import ./assembly
import ./machine { Machine, Place }

pub data BadInput { message: Text }

type Setting { place: Place, value: u8 } where place is :register(_) or value <= 1

pub fn parse(text: Str) -> Machine {
  claim if succeeds { holds_just(read_settings(text), result) }

  machine_with(read_settings(text))
}

// Says that an input has every setting's value, and 0 in each place that none of them sets.
spec fn holds_just(settings: [Setting], input: Machine) -> Bool {
  (every setting in settings { input.value(setting.place) == setting.value })
    and every place: Place {
      input.value(place) == 0 or any setting in settings { setting.place == place }
    }
}

fn read_settings(text: Str) -> List<Setting> { text.words().map(word => parse_setting(word)) }

fn parse_setting(word: Str) -> Setting {
  (name, some(digits)) = word.cut('=')
    else fail BadInput { message: "`{word}` isn't a setting such as `r0=0xc8`" }
  place = assembly.place_of(name)
    else fail BadInput { message: "`{word}` doesn't set {assembly.any_place}" }
  if assembly.constant_of(digits) is some(value) and (place is :register(_) or value <= 1) {
    return Setting { place, value }
  }

  wanted = if place is :flag(_) { "a number from 0 to 1" } else { assembly.any_constant }
  fail BadInput { message: "`{word}` needs {wanted}" }
}

fn machine_with(settings: [Setting]) -> Machine {
  claim if succeeds { holds_just(settings, result) }
  claim succeeds
    == (not settings.is_empty() and every b in 0..settings.size {
      every a in 0..b { settings[a].place != settings[b].place }
    })

  if settings.is_empty() {
    fail BadInput { message: "it needs a setting such as `r0=0xc8`" }
  }

  var input = Machine {}
  for at, setting in settings {
    if settings[..at].any(earlier => earlier.place == setting.place) {
      fail BadInput { message: "`{setting.place.label()}` is set twice" }
    }

    match setting.place {
      :register(register) => input.registers[register] = setting.value
      :flag(flag) => input.flags[Int(flag)] = setting.value == 1
    }
  }

  input
}
