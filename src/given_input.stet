// Reads an input that's written as a difference prints it, such as `r0=0xc8 c=1`.
import ./assembly
import ./machine { Machine, Place }

pub data BadInput { message: Text }

type Setting { place: Place, value: u8 }

pub fn parse(text: Str) -> Machine { machine_with(text.words().map(word => parse_setting(word))) }

fn parse_setting(word: Str) -> Setting {
  (name, some(digits)) = word.cut('=')
    else fail BadInput { message: "`{word}` isn't a setting such as `r0=0xc8`" }
  place = machine.all_places.first_where(each => each.label() == name) else fail BadInput {
    message: "`{word}` doesn't set a register from r0 to r15, or z, c, n or v",
  }

  (lowest, highest) = if place is :flag(_) { (0, 1) } else { (-128, 255) }
  if assembly.number_of(digits) is some(number) and lowest <= number <= highest {
    // A negative number stands for its two's complement.
    return Setting { place, value: u8.wrap(number) }
  }

  fail BadInput { message: "`{word}` needs a number from {lowest} to {highest}" }
}

fn machine_with(settings: [Setting]) -> Machine {
  if settings.is_empty() {
    fail BadInput { message: "it needs a setting such as `r0=0xc8`" }
  }

  var input = Machine {}
  for at, setting in settings {
    if settings[..at].any(earlier => earlier.place == setting.place) {
      fail BadInput { message: "`{setting.place.label()}` is set twice" }
    }

    match setting.place {
      :register(register) => input.registers[register] = setting.value
      :flag(flag) => input.flags[Int(flag)] = setting.value == 1
    }
  }

  input
}
