# Mine Tag and Air Board

A full-screen board for a mine's attendant. It shows who is below, who is overdue, and which tunnels have lost their air.
