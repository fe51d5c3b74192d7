// Who is on the bus. The last three columns scale how much a rival likes each move.

pub table Passenger | label: Str | nickname: Str | habit: Str | grabs: F64 | airs: F64
    | clings: F64 {
  you  | "You"        | "You"  | "looks perfectly innocent."       | 1.0 | 1.0 | 1.0
  mei  | "Auntie Mei" | "Mei"  | "grabs first and thinks later."   | 1.7 | 0.8 | 0.7
  raj  | "Uncle Raj"  | "Raj"  | "can’t leave a window shut."      | 0.8 | 2.2 | 0.8
  siti | "Siti"       | "Siti" | "does her best work in the dark." | 0.8 | 1.0 | 1.0
  tan  | "Mr Tan"     | "Tan"  | "hates to let go of anything."    | 0.7 | 0.9 | 1.8
}
