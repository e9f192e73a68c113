//! The real decoder, with faults. test/faults.sh builds the program with this in its place.
//!
//! The variable FAULT says what goes wrong and where, as in `panic feed` or `abort route-2`.
//! Commas separate several faults.

use std::sync::atomic::{AtomicUsize, Ordering};

pub use real::{Error, Route, Trigger};

pub struct Decoder {
    real: real::Decoder,
    routes: Vec<Route>,
    reads: AtomicUsize,
}

impl Default for Decoder {
    fn default() -> Decoder {
        strike_at("new");
        Decoder { real: real::Decoder::default(), routes: Vec::new(), reads: AtomicUsize::new(0) }
    }
}

impl Decoder {
    pub fn feed(&mut self, blob: &[u8]) -> Result<(), Error> {
        strike_at("feed");
        if fault_at("feed").as_deref() == Some("refuse") {
            return Err(Error::BadMagic);
        }
        self.real.feed(blob)?;
        self.routes = self.real.routes().to_vec();
        for (index, route) in self.routes.iter_mut().enumerate() {
            match fault_at(&format!("route-{}", index + 1)).as_deref() {
                Some("stray") => route.core = u32::MAX,
                Some("change") => route.priority ^= 1,
                _ => {}
            }
        }
        Ok(())
    }

    /// The glue calls this once to count the routes, and then once for each of them.
    pub fn routes(&self) -> &[Route] {
        strike_at(&format!("route-{}", self.reads.fetch_add(1, Ordering::Relaxed)));
        &self.routes
    }
}

impl Drop for Decoder {
    fn drop(&mut self) {
        strike_at("drop");
    }
}

fn fault_at(place: &str) -> Option<String> {
    std::env::var("FAULT").ok()?.split(',').find_map(|fault| {
        let (kind, wanted) = fault.split_once(' ')?;
        (wanted == place || wanted == "everywhere").then(|| kind.to_string())
    })
}

fn strike_at(place: &str) {
    match fault_at(place).as_deref() {
        Some("panic") => panic!("a planted fault"),
        Some("abort") => std::process::abort(),
        Some("exit") => std::process::exit(0),
        Some("print") => println!("a planted line"),
        _ => {}
    }
}
