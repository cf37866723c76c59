import ./board { Board }
import ./faults { Fault }
import ./probing { Pin, all_pins }

pub fn fault_named(code: Str) -> Fault {
  Fault.parse(code.words().list()) else panic("not a fault")
}

pub fn broken(code: Str) -> Board { Board.with_fault(fault_named(code)) }

pub fn pin_named(code: Str) -> Pin {
  all_pins.first_where(pin => pin.code() == code) else panic("not a pin")
}
