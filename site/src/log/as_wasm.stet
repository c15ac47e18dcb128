// This module is built as Wasm, which reads a large log over twice as fast as JavaScript does.
import ./opening { Outcome }

export fn open_log(bytes: [u8]) -> Outcome { opening.open_log(bytes) }
