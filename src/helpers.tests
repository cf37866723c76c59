import ./board { Board }
import ./faults { Fault }

pub fn fault_named(code: Str) -> Fault {
  Fault.parse(code.words().list()) else panic("not a fault")
}

pub fn broken(code: Str) -> Board { Board.with_fault(fault_named(code)) }
