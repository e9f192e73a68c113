[package]
name = "irq_decoder"
version = "1.0.0"
edition = "2024"
