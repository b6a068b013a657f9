@import "stet/look";

@palette { color: #1f5f9e; gray: cool }

/* The drawings' colors stand for things, so they're the same in light, in dark and on paper. */
:root {
  --radius: 6px;
  --spacing: 3.5px;
  --steel: #1f6fc0;
  --weld: #0d9480;
  --long-seam: #65a30d;
  --doubt: #9333ea;
  --missing: #475569;
  print-color-adjust: exact;
}

main, [role="tabpanel"] { margin: 0; padding: 0; }
main:focus { outline: none; }

.shade-0 { --shade: #e9edf0; }
.shade-1 { --shade: #fcf0b4; }
.shade-2 { --shade: #fbd87f; }
.shade-3 { --shade: #f8b55c; }
.shade-4 { --shade: #f08a3c; }
.shade-5 { --shade: #dd5a28; }
.shade-6 { --shade: #b9301f; }
.shade-7 { --shade: #86161f; }
.shade-8 { --shade: #4a0a1a; }
