<path d="M-6 70Q22 72 50 84Q54 90 47 94Q20 96 -6 93Z" fill="#d98f74"/>
<ellipse cx="49" cy="89" rx="2.6" ry="4.4" fill="#7c3f33" transform="rotate(18 49 89)"/>
<path d="M-6 8L40 22Q66 38 62 56Q58 78 30 82Q10 86 -6 84Z" fill="#f0b79b"/>
<path d="M-6 4Q22 4 46 13Q64 22 76 38Q52 40 36 33Q16 40 -6 44Q2 24 -6 4Z" fill="#8e4423"/>
<path d="M5 12h0M13 9h0M22 11h0M31 13h0M41 17h0M8 22h0M17 19h0M26 21h0M36 23h0M46 24h0M55 26h0M6 33h0M15 30h0M24 29h0M50 32h0M61 33h0" stroke="#f6dcc0" stroke-width="2.8" stroke-linecap="round"/>
<circle cx="36" cy="50" r="11.5" fill="#c98a6c"/>
<circle cx="36" cy="49.5" r="9.5" fill="#fdf3df"/>
<path d="M37 50v9" stroke="#c98a6c" stroke-width="1.2"/>
<circle cx="37" cy="49" r="3.4" fill="#1d1210"/>
