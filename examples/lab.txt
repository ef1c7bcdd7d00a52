# Readings are in mV/V, and forces in kN. Each curve's constant comes first.

sensor uniaxial-500
  range 0 2
  curve 0.021 250.13 -1.246 3.1E-02
  previous 0 250 -1.2 0.04
  tolerance 0.25

# This fit rises at every tenth of a mV/V, but dips between 1.2 and 1.3.
sensor triaxial-200
  range 0 2
  curve 0 468.72 -375 100

# This one agrees with its predecessor at both ends, but not in the middle.
sensor point-load-50
  range 0 2
  curve 0 25.4 -0.2
  previous 0 25
  tolerance 0.15

# This slope touches zero at 2/3, where no halving ever lands.
sensor shear-box-100
  range 0 2
  curve 0 16 -24 12
