@import "stet/look";

@palette { color: #1f6fe0; gray: warm }

:root {
  background: light-dark(#f5efe3, #1b1926);
  --radius: 10px;
  --font-heading: ui-rounded, "SF Pro Rounded", "Nunito", system-ui, sans-serif;

  /* The board's own colors, which painter.stet has too. */
  --paper: #fffdf7;
  --ink: #26223d;
  --paint: #7cc4ff;
  --dam: #f2a516;
  --lead: #f0327f;
  --patch: #12a06c;
  --lead-text: light-dark(#c9145f, #ff7fb2);

  /* The board is as large as it can be while it and its tools fit in the window. */
  --board-size: clamp(20rem, 100dvh - 10.5rem, 52rem);
}

body { background: none }

/* At the bottom, a toast would cover the panel's buttons. */
.toasts { --toasts-inset: 3.25rem 1rem auto auto }
