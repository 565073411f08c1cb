kind,name,from,to,normal,street
source,Hilltop Reservoir,J1,,,
source,East Zone,J20,,,
pipe,P1,J1,J2,,Reservoir Road
valve,V1,J2,J3,open,Reservoir Road at High Street
pipe,P2,J3,J4,,High Street
valve,V2,J4,J5,open,"High Street, outside the bank"
pipe,P3,J5,J6,,High Street
valve,V3,J6,J7,open,High Street at Mill Lane
pipe,P4,J7,J8,,Mill Lane
pipe,P5,J8,J9,,Mill Lane
pipe,P6,J8,J10,,Weir Close
valve,V4,J9,J11,open,Mill Lane at Church Road
pipe,P7,J11,J12,,Church Road
valve,V5,J12,J4,open,Church Road at High Street
valve,V6,J9,J13,open,Mill Lane at School Street
pipe,P8,J13,J14,,School Street
pipe,P9,J14,J15,,Orchard Way
valve,V10,J15,J16,shut,"Orchard Way, zone boundary"
pipe,P10,J16,J20,,Station Road
