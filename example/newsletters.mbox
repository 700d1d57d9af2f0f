From editor@example.org Mon Mar  2 01:00:00 2026
From: editor@example.org
Subject: March newsletter
Date: Sun, 1 Mar 2026 20:00:00 -0500

The Tuesday net is back on W1ABC 146.94. Set your radio to minus shift and
PL 103.5. The 444.5 machine still needs DPL 023.

N3DEF is on the air again, with tone 88.5.

