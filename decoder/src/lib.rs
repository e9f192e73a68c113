//! Decodes the routing blobs that FORMAT.md describes.
//!
//! It checks a blob's shape, but it knows nothing of a board's ranges or of repeated lines.
#![no_std]
#![forbid(unsafe_code)]

extern crate alloc;

use alloc::vec::Vec;
use core::fmt;

#[derive(Clone, Copy, Debug, PartialEq, Eq)]
pub enum Trigger {
    EdgeRising,
    EdgeFalling,
    LevelHigh,
    LevelLow,
}

#[derive(Clone, Copy, Debug, PartialEq, Eq)]
pub struct Route {
    pub line: u32,
    pub core: u32,
    pub priority: u32,
    pub trigger: Trigger,
}

#[derive(Clone, Copy, Debug, PartialEq, Eq)]
pub enum Error {
    ShortHeader,
    BadMagic,
    BadWidth,
    BadSize,
    BadPadding,
}

impl fmt::Display for Error {
    fn fmt(&self, f: &mut fmt::Formatter<'_>) -> fmt::Result {
        f.write_str(match self {
            Error::ShortHeader => "the header is cut short",
            Error::BadMagic => "it doesn't begin with IRT1",
            Error::BadWidth => "a field is wider than 32 bits",
            Error::BadSize => "its size doesn't match its count of routes",
            Error::BadPadding => "the bits after the last route aren't zero",
        })
    }
}

impl core::error::Error for Error {}

/// Holds the routes of the last blob that it was fed.
#[derive(Default)]
pub struct Decoder {
    routes: Vec<Route>,
}

impl Decoder {
    /// If the blob is refused, the decoder is left with no routes.
    pub fn feed(&mut self, blob: &[u8]) -> Result<(), Error> {
        self.routes.clear();
        self.routes = decode(blob)?;
        Ok(())
    }

    pub fn routes(&self) -> &[Route] {
        &self.routes
    }
}

const TRIGGER_WIDTH: u8 = 2;
const TRIGGERS: [Trigger; 1 << TRIGGER_WIDTH] =
    [Trigger::EdgeRising, Trigger::EdgeFalling, Trigger::LevelHigh, Trigger::LevelLow];

fn decode(blob: &[u8]) -> Result<Vec<Route>, Error> {
    let (magic, rest) = blob.split_first_chunk::<4>().ok_or(Error::ShortHeader)?;
    let (widths, rest) = rest.split_first_chunk::<3>().ok_or(Error::ShortHeader)?;
    let (count, body) = rest.split_first_chunk::<8>().ok_or(Error::ShortHeader)?;
    if magic != b"IRT1" {
        return Err(Error::BadMagic);
    }
    if widths.iter().any(|&width| width > 32) {
        return Err(Error::BadWidth);
    }

    // The count is checked against the bytes that are there before anything is allocated for it.
    let [line_width, core_width, priority_width] = *widths;
    let count = u64::from_le_bytes(*count);
    let route_width = line_width + core_width + priority_width + TRIGGER_WIDTH;
    if (u128::from(count) * u128::from(route_width)).div_ceil(8) != body.len() as u128 {
        return Err(Error::BadSize);
    }

    let mut reader = BitReader { bytes: body, pending: 0, pending_width: 0 };
    let routes = (0..count)
        .map(|_| Route {
            line: reader.take(line_width),
            core: reader.take(core_width),
            priority: reader.take(priority_width),
            trigger: TRIGGERS[reader.take(TRIGGER_WIDTH) as usize],
        })
        .collect();
    if reader.pending != 0 {
        return Err(Error::BadPadding);
    }
    Ok(routes)
}

/// The low `pending_width` bits of `pending` have been read from `bytes`, but not yet taken.
struct BitReader<'a> {
    bytes: &'a [u8],
    pending: u64,
    pending_width: u8,
}

impl BitReader<'_> {
    fn take(&mut self, width: u8) -> u32 {
        while self.pending_width < width {
            self.pending |= u64::from(self.bytes[0]) << self.pending_width;
            self.pending_width += 8;
            self.bytes = &self.bytes[1..];
        }
        let value = self.pending & ((1 << width) - 1);
        self.pending >>= width;
        self.pending_width -= width;
        value as u32
    }
}
