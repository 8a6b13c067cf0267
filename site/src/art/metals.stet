// What each size of coin is called, and what it looks like.
import shading { Rgb, srgb }
import ../money/coins { Coin }

pub table Metal | one: Str | many: Str | color: u32 {
  copper        | "penny"  | "pennies" | 0xf2703a
  bronze        | "bit"    | "bits"    | 0x3fd6a8
  cobalt        | "groat"  | "groats"  | 0x6288ff
  silver        | "mark"   | "marks"   | 0xe8edf5
  gold          | "crown"  | "crowns"  | 0xffcf2e
}

pub fn of(coin: Coin) -> Metal { Metal.all[coin] }

const tints: List<Rgb> = Metal.all.map(metal => srgb(metal.color))

pub fn tint(coin: Coin) -> Rgb { tints[coin] }

// Compared with a groat's.
pub fn radius(coin: Coin) -> F32 { 0.8 + F32(coin) * 0.1 }
