# Next Heating Step Advisor

Proposes each temperature for the thermal demagnetization of a rock specimen.
