id,outing,taxon,date,latitude,longitude,locality
S1,savegre-0314,Atelopus cf. varius,2026-03-14,9.548917,-83.813428,"Río Savegre, under the footbridge"
S2,savegre-0314,Cyathea delgadii,2026-03-14,9.549201,-83.813911,Beside the footbridge
S3,monteverde-0402,Phragmipedium humboldtii,2026-04-02,10.301234,-84.795678,Second bend of the ridge trail
S4,monteverde-0402,Pharomachrus mocinno,2026-04-02,10.301502,-84.795113,Ridge trail
S5,sabana-0410,Turdus grayi,2026-04-10,9.935611,-84.103972,Parque La Sabana
