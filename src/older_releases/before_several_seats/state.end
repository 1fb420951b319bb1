
296989468 43147 77 2 5236
