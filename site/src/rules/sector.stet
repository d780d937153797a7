// The web is divided into eight equal sectors, which meet at its hub.
import math { tau }

// They're in clockwise order.
pub table Sector | label: Str {
  right          | "right"
  lower_right    | "lower right"
  bottom         | "bottom"
  lower_left     | "lower left"
  left           | "left"
  upper_left     | "upper left"
  top            | "top"
  upper_right    | "upper right"
}

pub const sector_angle = tau / 8.0

fn Sector.middle_angle(self) -> F64 { F64(Int(self)) * sector_angle }
pub fn Sector.first_angle(self) -> F64 { @middle_angle() - sector_angle / 2.0 }

pub fn Sector.at(angle: F64) -> Sector {
  Sector.all[(angle / sector_angle).round().to_int_clamped().floor_mod(8)]
}

expect Sector.at(0.39) == :right and Sector.at(0.4) == :lower_right
expect Sector.at(-tau / 4.0) == :top and Sector.at(-tau / 2.0) == :left
