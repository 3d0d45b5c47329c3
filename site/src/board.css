/* The board shrinks in a short window, to keep the buttons in sight. */
.board {
  align-self: center;
  width: min(100%, max(23rem, 112dvh - 24rem));
  --box: clamp(2rem, 8.5vw, 2.75rem);
  display: grid;
  grid-template: ". across" var(--box) "down swatch" auto / var(--box) minmax(0, 1fr);
  gap: 3px;
}

canvas {
  grid-area: swatch;
  display: block;
  width: 100%;
  filter: drop-shadow(0 2px 2px rgb(40 20 0 / 0.35));
}

.boxes { display: flex; }
.side-across { grid-area: across; }
.side-down { grid-area: down; flex-direction: column; height: 0; min-height: 100%; }

/* The canvas has a quarter of a square of loose thread on each side. */
.boxes::before, .boxes::after { content: ""; flex: 0.25 1 0; }
.box { position: relative; flex: 1 1 0; min-width: 0; min-height: 0; }

input {
  position: absolute;
  inset: 2px;
  width: calc(100% - 4px);
  height: calc(100% - 4px);
  min-width: 0;
  min-height: 0;
  padding: 0;
  font: bold calc(var(--box) * 0.55) var(--font-heading);
  text-align: center;
  caret-color: transparent;
  cursor: pointer;
}

input:focus { outline: 3px solid var(--foreground); outline-offset: 0; }
input::placeholder { color: var(--foreground); opacity: 0.4; font-weight: normal; }
input.dyed { border-color: rgb(128 128 128 / 0.5); background: var(--dye); color: white; }
input.pale { color: black; }

.starred::after {
  content: "★";
  position: absolute;
  top: -0.35rem;
  left: -0.35rem;
  width: 1.15rem;
  border-radius: 50%;
  background: #f0c24b;
  box-shadow: 0 0 0 2px var(--linen);
  color: #4a3200;
  font-size: 0.75rem;
  line-height: 1.15rem;
  text-align: center;
  pointer-events: none;
}
