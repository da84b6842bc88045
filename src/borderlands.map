# The built-in map. README.md describes the format.
|               Coldwell ---4--- Highpass ---4--- Ravenscar
|              /    |                                 |    \
|             4     4                                 4     4
|            /      |                                 |      \
|  Westmark --3-- Ashford --3-- Kingsbridge --3-- Thornbury --3-- Eastgate
|            \      |                |                |      /
|             4     3                4                3     4
|              \    |                |                |    /
|                Marlow ---5---   Ferryby   ---5--- Saltby

company blue Westmark
company red Eastgate

road Westmark Coldwell 4
road Westmark Ashford 3
road Westmark Marlow 4
road Coldwell Ashford 4
road Ashford Marlow 3
road Coldwell Highpass 4
road Ashford Kingsbridge 3
road Marlow Ferryby 5
road Kingsbridge Ferryby 4
road Highpass Ravenscar 4
road Kingsbridge Thornbury 3
road Ferryby Saltby 5
road Ravenscar Thornbury 4
road Thornbury Saltby 3
road Ravenscar Eastgate 4
road Thornbury Eastgate 3
road Saltby Eastgate 4
