IN;SP1;
PU;PA0,100;PD;PR100,-100,400,0,100,100,0,200,-200,0,0,-100,-200,0,0,600,200,0,0,-100,200,0,0,200,-100,100,-400,0,-100,-100,0,-800;
PU;PA750,0;PD;PR200,0,0,400,200,0,0,-400,200,0,0,1000,-200,0,0,-400,-200,0,0,400,-200,0,0,-1000;
PU;PA1500,100;PD;PR100,-100,400,0,100,100,0,800,-100,100,-400,0,-100,-100,0,-800;
PU;PA1700,200;PD;PR200,0,0,600,-200,0,0,-600;
PU;PA2250,0;PD;PR200,0,0,400,300,0,100,100,0,400,-100,100,-500,0,0,-1000;
PU;PA2450,600;PD;PR200,0,0,200,-200,0,0,-200;
PU;PA3750,0;PD;PR500,0,100,100,0,300,-100,100,100,100,0,300,-100,100,-500,0,0,-1000;
PU;PA3950,200;PD;PR200,0,0,200,-200,0,0,-200;
PU;PA3950,600;PD;PR200,0,0,200,-200,0,0,-200;
PU;PA4500,0;PD;PR200,0,0,300,200,0,0,-300,200,0,0,800,-200,200,-200,0,-200,-200,0,-800;
PU;PA4700,500;PD;PR200,0,0,200,-100,100,-100,-100,0,-200;
PU;PA5250,0;PD;PR200,0,0,400,200,-400,200,0,-200,400,100,0,100,100,0,400,-100,100,-500,0,0,-1000;
PU;PA5450,600;PD;PR200,0,0,200,-200,0,0,-200;
PU;SP0;
