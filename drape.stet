// Hangs a costume's pattern pieces on a mannequin, and says where the hem falls and where the
// garment pulls.
