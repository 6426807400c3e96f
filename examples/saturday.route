# The last bus on a Saturday
capacity 40
relief 12

stop Depot          | off 0    | waiting 0:50% 2:30% 5:20%
stop University     | off 5%   | waiting 4:25% 9:50% 16:25%
stop Theatre Royal  | off 10%  | waiting 6:50% 14:30% 26:20%
stop Market Square  | off 15%  | waiting 10:25% 18:50% 28:25%
stop Infirmary      | off 1/5  | waiting 2:3 12:1
stop Railway Bridge | off 1/2  | waiting 0 0 3 4 15
stop Moor End       | off 100% | waiting 0
