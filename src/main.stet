// Lists the faults that the bench can plant.
import ./faults

fn main() {
  for fault in faults.catalog { Console.print("{fault.code()}: {fault.description()}") }
}
