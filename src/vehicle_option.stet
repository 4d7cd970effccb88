// A vehicle number as it's typed on the command line. std/cli would take a plain u32 with a sign.

pub data VehicleOption { number: u32 }

pub VehicleOption is Shown {
  fn text(self) -> Text { "{@number}" }
}

pub VehicleOption is FromText {
  misfit = "has to be a number from 0 to 4294967295, in digits only"

  fn read(text: Str) -> VehicleOption? { VehicleOption { number: try u32.of(try text.to_u64()) } }
}
