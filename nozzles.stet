// Turns a tile's artwork into drop sizes for each nozzle of a single-pass inkjet printer.

import ./bar
import ./diffusion
import ./printer
