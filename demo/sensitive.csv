taxon,protection
Atelopus varius,blur
Phragmipedium,withhold
