[package]
name = "faulty_decoder"
version = "1.0.0"
edition = "2024"

[dependencies]
real = { package = "irq_decoder", path = "../../decoder" }
