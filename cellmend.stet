// Mends battery temperature readings that came over a noisy wire.

pub module

import ./src/format

pub type CheckBits = format.CheckBits

pub type DataBits = format.DataBits

pub type Check = format.Check
pub type Format = format.Format
pub type FormatError = format.FormatError
