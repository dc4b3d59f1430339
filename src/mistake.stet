// The failure for a draft that can't be understood. Lines count from 1.
pub data Mistake { line: Size, message: Text }
