// Why nothing was written, in words for the clerk.
pub data Refusal { message: Text }
