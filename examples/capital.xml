<?xml version="1.0" encoding="UTF-8"?>
<assessmentItem xmlns="http://www.imsglobal.org/xsd/imsqti_v2p1"
    identifier="capital" title="The capital of Colombia" adaptive="false" timeDependent="false">
  <responseDeclaration identifier="RESPONSE" cardinality="single" baseType="string">
    <correctResponse><value>Bogotá</value></correctResponse>
    <mapping defaultValue="0">
      <mapEntry mapKey="Bogotá" mappedValue="2" caseSensitive="false"/>
      <mapEntry mapKey="Bogota" mappedValue="1.5" caseSensitive="false"/>
    </mapping>
  </responseDeclaration>
  <outcomeDeclaration identifier="SCORE" cardinality="single" baseType="float" normalMaximum="2"/>
  <itemBody>
    <p>The capital of Colombia is
      <textEntryInteraction responseIdentifier="RESPONSE" expectedLength="12"/>.</p>
  </itemBody>
  <responseProcessing template="http://www.imsglobal.org/question/qti_v2p1/rptemplates/map_response"/>
</assessmentItem>
