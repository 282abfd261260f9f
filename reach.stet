// Scores each settlement's access to health workers, and places new posts where shortages are
// deepest.

import ./region
