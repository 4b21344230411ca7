# Element maps from spectra

A TCP server that turns a fresco scanner's spectra into rows of element strengths.
