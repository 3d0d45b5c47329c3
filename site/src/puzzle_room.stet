// The screen on which a swatch is solved.
import ./board { Board }

pub view PuzzleRoom() { <Board/> }
