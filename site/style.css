@import "stet/look";
@import "./layouts.css";

@palette { color: #1f6fe0; gray: warm }

:root {
  background: light-dark(#f5efe3, #0f0d0b);
  --radius: 10px;
  --font-heading: ui-rounded, "SF Pro Rounded", "Nunito", system-ui, sans-serif;

  --paper: #fffdf7;
  --ink: #26223d;
  --pour: #7cc4ff;
  --dam: #ffcb5c;
  --patch: #6fe0b2;
  --lead: #f0327f;
  --lead-text: light-dark(#c9145f, #ff7fb2);
}

body { background: none }

/* At the bottom, a toast would cover the panel's buttons. */
.toasts { --toasts-inset: 3.25rem 1rem auto auto }

/* A drawn picture's link, or its title, can be one long word. */
.toast, dialog.confirm { overflow-wrap: anywhere }
