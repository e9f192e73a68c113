//! The Rust side of decoder.stet. It only converts between the crate's types and Stet's.

// stet writes this module, which has the types of decoder.stet.
mod stet;
use stet::{Ranges, Route, Trigger};

pub struct Decoder(irq_decoder::Decoder);

impl Decoder {
    pub fn new() -> Decoder {
        Decoder(irq_decoder::Decoder::default())
    }

    pub fn feed(&mut self, blob: &[u8]) -> Result<usize, Box<dyn std::error::Error>> {
        self.0.feed(blob)?;
        Ok(self.0.routes().len())
    }

    pub fn route(&self, index: usize, _ranges: &Ranges) -> Route {
        let route = self.0.routes()[index];
        Route {
            line: route.line,
            core: route.core,
            priority: route.priority,
            trigger: match route.trigger {
                irq_decoder::Trigger::EdgeRising => Trigger::EdgeRising,
                irq_decoder::Trigger::EdgeFalling => Trigger::EdgeFalling,
                irq_decoder::Trigger::LevelHigh => Trigger::LevelHigh,
                irq_decoder::Trigger::LevelLow => Trigger::LevelLow,
            },
        }
    }

    pub fn close(self) {
        drop(self.0);
    }
}
