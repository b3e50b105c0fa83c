// The digests that identify a text, a step or a merge. They're saved, so they can't change.
import codec
import sha256

pub fn of(text: [u8]) -> Text { codec.hex(sha256.sha256(text)) }

pub fn short(text: [u8]) -> Text { of(text).first_bytes(16) }
