// The seven overtones that the gong rings with.

// The gong is meant to sound a low A. Frequencies are whole millihertz, so that a beat is exact.
pub const fundamental = 55_000

// Each is named for the part of the face that it usually shakes loose.
pub table Overtone | label: Str | harmonic: Int {
  cheeks           | "Cheeks"   | 3
  mouth            | "Mouth"    | 8
  eyes             | "Eyes"     | 12
  lids             | "Lids"     | 16
  nose             | "Nose"     | 20
  brows            | "Brows"    | 24
  lace             | "Lace"     | 48
}

// The frequency that the smith is aiming for, in millihertz.
pub fn Overtone.pitch(self) -> Int { @harmonic * fundamental }
